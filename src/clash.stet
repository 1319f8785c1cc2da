// Finds two plots that would count one market's quotes from one day twice.
import ./dates { Day }
import ./survey { Market, Source, Survey }

part proofs/clash

// One market on one day, however its name is spelled.
type MarketDay { name_key: Text, day: Day }

// A plot that has quotes from a market on a day, and how it spells that market.
type Visit { key: MarketDay, file: Text, market: Text }

// Whether two plots share a known date, and both have quotes from some market.
pub spec fn is_between(a: Survey, b: Survey) -> Bool {
  (any day in a.dates.known { b.dates.known.has(day) })
    and any market in a.markets { market.prices.size > 0 and b.has_quotes_from(market.name) }
}

pub spec fn is_among(sources: [Source]) -> Bool {
  any j in 0..sources.size {
    any i in 0..j { is_between(sources[i].quotes, sources[j].quotes) }
  }
}

// Names the first clash, if there is one.
pub fn describe(sources: [Source]) -> Text? {
  claim (result is not none) == is_among(sources)

  plots = sources.map(visits)
  prove every j in 0..sources.size {
    every i in 0..j {
      share_a_key(plots[i], plots[j]) == is_between(sources[i].quotes, sources[j].quotes)
    }
  } by {
    clashes_share_a_key(sources[i].quotes, plots[i], sources[j].quotes, plots[j])
  }

  (earlier, later) = try first_repeat(plots)
  "{earlier.file} and {later.file} both have {earlier.market} on {later.key.day}, "
    + "which would double its quotes"
}

fn first_repeat(plots: [List<Visit>]) -> (Visit, Visit)? {
  claim (result is none) == every j in 0..plots.size {
    every i in 0..j { not share_a_key(plots[i], plots[j]) }
  }

  var seen = Map<MarketDay, Visit>()
  for at, own in plots {
    invariant every j in 0..at {
      every i in 0..j { not share_a_key(plots[i], plots[j]) }
    }

    invariant every i in 0..at {
      every visit in plots[i] { seen.has(visit.key) }
    }

    invariant every key: MarketDay {
      if seen.has(key) {
        any i in 0..at {
          any visit in plots[i] { visit.key == key }
        }
      }
    }

    for visit in own {
      if seen.get(visit.key) is some(earlier) { return (earlier, visit) }
    }

    record(edit seen, own)
  }

  none
}

fn record(edit seen: Map<MarketDay, Visit>, own: [Visit]) {
  claim every visit in own { seen.has(visit.key) }
  claim every key: MarketDay {
    seen.has(key) == ((old seen).has(key) or any visit in own { visit.key == key })
  }

  for visit in own { seen[visit.key] = visit }
}

// All of a plot's dates count for each market that it has quotes from.
fn visits(source: Source) -> List<Visit> {
  claim are_visits_of(result, source.quotes)

  source.quotes.markets.flat_map(market => visits_to(market, source))
}

fn visits_to(market: Market, source: Source) -> List<Visit> {
  claim every visit in result {
    is_visit_to(visit, market) and source.quotes.dates.known.has(visit.key.day)
  }

  claim market.prices.size == 0 or every day in source.quotes.dates.known {
    any visit in result { visit.key.day == day }
  }

  days = source.quotes.dates.known
  if market.prices.is_empty() or days.is_empty() { return [] }
  name_key = survey.name_key(market.name)
  days.map(day => Visit {
    key: MarketDay { name_key, day },
    file: source.name,
    market: market.name,
  })
}
