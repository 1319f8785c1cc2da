// Pools several plots' prices, market by market.
import ./clash
import ./dates { Dates, Day }
import ./doubts
import ./findings { Refusal }
import ./loss
import ./price { Precision, Price }
import ./survey { Market, Source, Survey, markets_of }
import ./unit

part proofs/combine

// The survey's notes end with the losses, so that they stay with a plot that's drawn from it.
pub data Combined { quotes: Survey, losses: List<Text> }

// Whether `pooled` has each of the markets once, and no other. Each has its own quotes and no
// others, as many times as they were quoted, and cut to `precision`.
spec fn is_pool_of(pooled: [Market], markets: [Market], precision: Precision) -> Bool {
  (every own in markets { pooled.any(market => market.is_named(own.name)) })
    and (every market in pooled { markets.any(own => own.name == market.name) })
    and (every i in 0..pooled.size {
      every j in 0..i { not pooled[i].is_named(pooled[j].name) }
    })
    and every market in pooled {
      is_permutation(
        market.prices,
        survey.quoted_at(markets, market.name).map(quote => precision.cut(quote)),
      )
    }
}

// Whether these are the dates of the plots that have quotes, and no others.
spec fn are_dates_of(pooled: Dates, sources: [Source]) -> Bool {
  (every day: Day {
    pooled.known.has(day) == any source in sources {
      source.quotes.has_prices() and source.quotes.dates.known.has(day)
    }
  })
    and pooled.has_unknown
      == (pooled.known.size == 0 or any source in sources {
        source.quotes.has_prices() and source.quotes.dates.has_unknown
      })
}

// Prices are only cut if the caller asks for a precision.
pub fn combine(sources: [Source], asked: Precision?) -> Combined {
  require sources.size > 0

  // Units are never mixed, and no plot is passed off as finer than it was recorded.
  claim if succeeds {
    every source in sources {
      unit.is_same(source.quotes.unit, result.quotes.unit)
        and source.quotes.precision.step <= result.quotes.precision.step
    }
  }

  // A plot only changes its precision on request, and then what it loses is reported.
  claim if succeeds and asked is none {
    every source in sources { source.quotes.precision == result.quotes.precision }
  }

  claim if succeeds {
    result.losses == sources.flat_map(source => loss.describe(source, result.quotes.precision))
      and result.quotes.notes == sources.flat_map(source => notes_of(source)) + result.losses
  }

  // No doubt is lost when its prices are sorted in with the others.
  claim if succeeds {
    every source in sources { doubts.notes_every_doubt(result.quotes.notes, source) }
  }

  // No price changes without being listed.
  claim if succeeds {
    every source in sources {
      source.quotes.precision == result.quotes.precision
        or loss.lists_every_change(result.losses, source, result.quotes.precision)
    }
  }

  // Plots that clash are never combined. Others in one unit always are, if they share a precision,
  // or can be cut to the one that's asked for.
  claim succeeds
    == (not clash.is_among(sources) and every source in sources {
      unit.is_same(source.quotes.unit, sources[0].quotes.unit) and match asked {
        some(wanted) => source.quotes.precision.step <= wanted.step
        none => source.quotes.precision == sources[0].quotes.precision
      }
    })

  claim if succeeds { are_dates_of(result.quotes.dates, sources) }

  // Pooling never hides a day's quotes: what would clash with one of the plots clashes with the
  // pool.
  claim if succeeds {
    every source in sources {
      every other: Survey {
        if clash.is_between(source.quotes, other) { clash.is_between(result.quotes, other) }
      }
    }
  }

  claim if succeeds and asked is some(wanted) { result.quotes.precision == wanted }

  // Every price stays in its own market, as many times as it was quoted.
  claim if succeeds {
    is_pool_of(result.quotes.markets, markets_of(sources), result.quotes.precision)
  }

  // Unless a precision is asked for, no price changes at all.
  claim if succeeds and asked is none and every source in sources { source.quotes.is_exact() } {
    every market in result.quotes.markets {
      is_permutation(market.prices, survey.quoted_at(markets_of(sources), market.name))
    }
  }

  claim if succeeds { result.quotes.is_exact() }

  if clash.describe(sources) is some(message) { fail Refusal { message } }
  shared_unit = common_unit(sources)
  precision = common_precision(sources, asked)
  losses = list_losses(sources, precision)
  if asked is none and sources.any(source => source.quotes.precision != precision) {
    fail Refusal {
      message: "the plots differ in precision. To accept this loss, add --precision {precision}",
      details: losses,
    }
  }

  titles = sources.map(source => source.quotes.title).filter(title => not title.is_empty())
  quotes = Survey {
    title: Set.of(titles).keys().join("; "),
    dates: pool_dates(sources),
    unit: shared_unit,
    precision,
    markets: pool(sources.flat_map(source => source.quotes.markets), precision),
    notes: list_notes(sources) + losses,
  }

  prove if asked is none and every source in sources { source.quotes.is_exact() } {
    every market in quotes.markets {
      is_permutation(market.prices, survey.quoted_at(markets_of(sources), market.name))
    }
  } by {
    nothing_is_cut(quotes.markets, sources, precision)
  }

  prove every source in sources { doubts.notes_every_doubt(quotes.notes, source) } by {
    doubts.more_notes_keep_doubts(list_notes(sources), quotes.notes, source)
  }

  prove every source in sources {
    every other: Survey {
      if clash.is_between(source.quotes, other) { clash.is_between(quotes, other) }
    }
  } by {
    pooling_keeps_clashes(quotes, sources, source)
  }

  Combined { quotes, losses }
}

// A plot that gives no quote gives no date.
fn pool_dates(sources: [Source]) -> Dates {
  claim are_dates_of(result, sources)

  dates.union(sources.filter_map(source => {
    if source.quotes.has_prices() { some(source.quotes.dates) } else { none }
  }))
}

fn list_notes(sources: [Source]) -> List<Text> {
  claim result == sources.flat_map(source => notes_of(source))
  claim every source in sources { doubts.notes_every_doubt(result, source) }

  sources.flat_map(source => notes_of(source))
}

fn notes_of(source: Source) -> List<Text> {
  claim result == source.quotes.notes + doubts.describe(source)
  claim doubts.notes_every_doubt(result, source)

  source.quotes.notes + doubts.describe(source)
}

fn list_losses(sources: [Source], precision: Precision) -> List<Text> {
  claim result == sources.flat_map(source => loss.describe(source, precision))
  claim every source in sources {
    source.quotes.precision == precision or loss.lists_every_change(result, source, precision)
  }

  losses = sources.flat_map(source => loss.describe(source, precision))

  prove every source in sources {
    if source.quotes.precision != precision { loss.lists_every_change(losses, source, precision) }
  } by {
    loss.more_lines_still_list(loss.describe(source, precision), losses, source, precision)
  }

  losses
}

fn common_unit(sources: [Source]) -> Text {
  first = sources[0]
  for source in sources {
    if not unit.is_same(source.quotes.unit, first.quotes.unit) {
      fail Refusal { message: "the keys' units differ: {unit_of(first)}, but {unit_of(source)}" }
    }
  }

  first.quotes.unit
}

fn unit_of(source: Source) -> Text {
  if source.quotes.unit.is_empty() { return "{source.name} has none" }
  "{source.name} has `{source.quotes.unit}`"
}

fn common_precision(sources: [Source], asked: Precision?) -> Precision {
  coarsest = sources.max_by(source => source.quotes.precision.step) else panic("there's a source")
  recorded = coarsest.quotes.precision
  precision = asked else recorded
  if precision.step < recorded.step {
    fail Refusal {
      message: "{coarsest.name} is in steps of {recorded}, so steps of {precision} would invent digits",
    }
  }

  precision
}

// Markets keep the order, and the spelling, that they first appear in.
fn pool(markets: [Market], precision: Precision) -> List<Market> {
  claim is_pool_of(result, markets, precision)
  claim every market in result {
    every quote in market.prices { precision.holds(quote) }
  }

  by_name = markets.group_by(market => survey.name_key(market.name))
  prove every namesakes in by_name.values() {
    namesakes.size > 0
      and identical(
        namesakes,
        markets.filter(
          market => survey.name_key(market.name) == survey.name_key(namesakes[0].name)
        ),
      )
  }

  by_name.values()
    .map(namesakes => Market { name: namesakes[0].name, prices: merge(namesakes, precision) })
}

// Puts one market's prices in order. `namesakes` has that market as each of several plots gave it.
pub fn merge(namesakes: [Market], precision: Precision) -> List<Price> {
  // Even when prices are cut, no quote is dropped or added.
  claim result.size == namesakes.sum(own => own.prices.size)

  // Each price is one of the namesakes' quotes, after cutting.
  claim is_permutation(
    result,
    namesakes.flat_map(own => own.prices).map(quote => precision.cut(quote)),
  )

  // If none needs cutting, each price is there as many times as it was quoted.
  claim if namesakes.flat_map(own => own.prices).all(quote => precision.holds(quote)) {
    is_permutation(result, namesakes.flat_map(own => own.prices))
  }

  namesakes.flat_map(own => own.prices).map(quote => precision.cut(quote)).sorted()
}
