// Sorts quotes by market, and by the week in which they were quoted.
import time { Date }
import ./combine { Refusal }
import ./price { Precision, Price }
import ./survey { Market, Source, Survey }

// One market's prices from one week, in order.
pub data Week { monday: Date, prices: List<Price> }

// The weeks in which a market has quotes, earliest first.
pub data Series { name: Text, weeks: List<Week> }

// One plot's quotes from one market.
type Batch { monday: Date, market: Market }

// `pooled` is what combining the sources gave, and sets the precision and the markets' names and
// order. A market with no quotes has no series.
pub fn follow(sources: [Source], pooled: Survey) -> List<Series> {
  by_market = batches(sources).group_by(batch => survey.name_key(batch.market.name))
  pooled.markets.filter_map(market => {
    own = try by_market.get(survey.name_key(market.name))
    Series { name: market.name, weeks: pool_by_week(own, pooled.precision) }
  })
}

// Refuses a plot that has quotes, and whose week would be a guess.
fn batches(sources: [Source]) -> List<Batch> {
  for source in sources {
    if source.quotes.has_prices() and source.quotes.dates.has_unknown {
      fail Refusal { message: "{source.name} has prices with no date" }
    }
  }

  var found = List<Batch>()
  for source in sources {
    for market in source.quotes.markets {
      if market.prices.is_empty() { continue }
      monday = source.quotes.dates.week()
        else fail Refusal { message: "{source.name} covers more than one week" }
      found.push(Batch { monday, market })
    }
  }

  found
}

fn pool_by_week(own: [Batch], precision: Precision) -> List<Week> {
  weeks = own.group_by(batch => batch.monday).values().map(same => Week {
    monday: same[0].monday,
    prices: combine.merge(same.map(batch => batch.market), precision),
  })

  weeks.sorted_by(week => week.monday)
}
