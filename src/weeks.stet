// Sorts quotes by market, and by the week in which they were quoted.
import time { Date }
import ./combine
import ./findings { Refusal }
import ./price { Precision, Price }
import ./survey { Market, Source, Survey }

part proofs/weeks

// One market's prices from one week, in order.
pub data Week { monday: Date, prices: List<Price> } where prices.size > 0 and prices.is_sorted()

// The weeks in which a market has quotes, earliest first.
pub data Series { name: Text, weeks: List<Week> }

// One plot's quotes from one market.
type Batch { monday: Date, market: Market }

spec fn plots_in_week(sources: [Source], monday: Date) -> [Source] {
  sources.filter(source => source.quotes.dates.lie_in_week(monday))
}

// Whether a week has just the named market's quotes from that week's plots, as many times as they
// were quoted, and cut to `precision`.
spec fn is_week_of(week: Week, name: Str, sources: [Source], precision: Precision) -> Bool {
  quoted = survey.quoted_at(survey.markets_of(plots_in_week(sources, week.monday)), name)
  is_permutation(week.prices, quoted.map(quote => precision.cut(quote)))
}

spec fn go_forward(weeks: [Week]) -> Bool {
  every j in 0..weeks.size {
    every i in 0..j { weeks[i].monday < weeks[j].monday }
  }
}

// Whether the series are for some of the markets, in the same order.
spec fn follow_in_turn(all: [Series], markets: [Market]) -> Bool {
  (every series in all {
    any market in markets { market.name == series.name }
  })
    and every j in 0..all.size {
      every i in 0..j {
        any later in 0..markets.size {
          any earlier in 0..later {
            markets[earlier].name == all[i].name and markets[later].name == all[j].name
          }
        }
      }
    }
}

// `pooled` is what combining the sources gave, and sets the precision and the markets' names and
// order. A market with no quotes has no series.
pub fn follow(sources: [Source], pooled: Survey) -> List<Series> {
  // It's refused just when a plot with quotes isn't known to lie in one week.
  claim fails == any source in sources {
    source.quotes.has_prices() and source.quotes.dates.week() is none
  }

  // Each of the pool's markets has a series just if it has quotes.
  claim if succeeds {
    every market in pooled.markets {
      (any series in result { series.name == market.name })
        == any source in sources { source.quotes.has_quotes_from(market.name) }
    }
  }

  // The series keep the pool's order, so none of its markets has two.
  claim if succeeds { follow_in_turn(result, pooled.markets) }

  // No quote counts in another market's row, or another week's, and no week has two rows.
  claim if succeeds {
    every series in result {
      go_forward(series.weeks)
        and every week in series.weeks { is_week_of(week, series.name, sources, pooled.precision) }
    }
  }

  // No quote is left without a row.
  claim if succeeds {
    every series in result {
      every source in sources {
        if source.quotes.has_quotes_from(series.name) {
          any week in series.weeks { source.quotes.dates.lie_in_week(week.monday) }
        }
      }
    }
  }

  all = batches(sources)
  series = group_by_market(all, pooled)

  prove every market in pooled.markets {
    (batches_at(all, market.name).size > 0)
      == sources.any(source => source.quotes.has_quotes_from(market.name))
  } by {
    batches_keep_markets(sources, market.name)
  }

  prove every own in series {
    every week in own.weeks { is_week_of(week, own.name, sources, pooled.precision) }
  } by {
    batches_keep_prices(sources, own.name, week.monday)
  }

  prove every own in series {
    every source in sources {
      if source.quotes.has_quotes_from(own.name) {
        any week in own.weeks { source.quotes.dates.lie_in_week(week.monday) }
      }
    }
  } by {
    batches_keep_weeks(sources, own.name, source)
  }

  series
}

fn group_by_market(all: [Batch], pooled: Survey) -> List<Series> {
  claim follow_in_turn(result, pooled.markets)
  claim every market in pooled.markets {
    (any series in result { series.name == market.name }) == (batches_at(all, market.name).size > 0)
  }

  claim every series in result {
    is_series_of(series, batches_at(all, series.name), pooled.precision)
  }

  by_market = all.group_by(batch => survey.name_key(batch.market.name))
  var found = List<Series>()
  for at, market in pooled.markets {
    invariant every series in found { batches_at(all, series.name).size > 0 }
    invariant every other in pooled.markets[..at] {
      if batches_at(all, other.name).size > 0 {
        any series in found { series.name == other.name }
      }
    }

    invariant every series in found {
      is_series_of(series, batches_at(all, series.name), pooled.precision)
    }

    if by_market.get(survey.name_key(market.name)) is some(own) {
      prove identical(own, batches_at(all, market.name))
      found.push(series_of(market.name, own, pooled.precision))
    }
  }

  found
}

// Refuses a plot that has quotes, and whose week would be a guess.
fn batches(sources: [Source]) -> List<Batch> {
  claim fails == any source in sources {
    source.quotes.has_prices() and source.quotes.dates.week() is none
  }

  claim if succeeds {
    identical(result, sources.flat_map(source => batches_of(source)))
  }

  for source in sources {
    if source.quotes.has_prices() and source.quotes.dates.has_unknown {
      fail Refusal { message: "{source.name} has prices with no date" }
    }
  }

  for source in sources {
    if source.quotes.has_prices() and source.quotes.dates.week() is none {
      fail Refusal { message: "{source.name} covers more than one week" }
    }
  }

  sources.flat_map(source => batches_in(source))
}

// A plot that isn't in one week has none. `batches` has refused it by now, if it has quotes.
fn batches_in(source: Source) -> List<Batch> {
  claim identical(result, batches_of(source))

  monday = source.quotes.dates.week() else return []
  source.quotes.markets
    .filter(market => market.prices.size > 0)
    .map(market => Batch { monday, market })
}

fn series_of(name: Str, own: [Batch], precision: Precision) -> Series {
  claim result.name == name and is_series_of(result, own, precision)

  by_week = own.group_by(batch => batch.monday)
  var weeks = List<Week>()
  mondays = by_week.keys().sorted()
  prove every j in 0..mondays.size {
    every i in 0..j { mondays[i] < mondays[j] }
  }

  for at, monday in mondays {
    invariant weeks.size == at and every i in 0..at { weeks[i].monday == mondays[i] }
    invariant every week in weeks {
      is_permutation(week.prices, prices_in(own, week.monday).map(quote => precision.cut(quote)))
    }

    same = by_week.get(monday) else panic("it's one of the keys")
    weeks.push(pool_week(monday, same, precision))
  }

  Series { name, weeks }
}

fn pool_week(monday: Date, same: [Batch], precision: Precision) -> Week {
  claim result.monday == monday
  claim is_permutation(
    result.prices,
    same.flat_map(batch => batch.market.prices).map(quote => precision.cut(quote)),
  )

  markets = same.map(batch => batch.market)
  proof flat_map_same(markets, market => market.prices, same, batch => batch.market.prices)
  Week { monday, prices: combine.merge(markets, precision) }
}
