// Says what detail is lost when prices are cut to a coarser precision.
import ./price { Precision, Price }
import ./survey { Source }

const changes_per_line = 4

// Returns a summary, and then every price that changes. It's empty if the precision is the same.
pub fn describe(source: Source, coarser: Precision) -> List<Text> {
  claim result.is_empty() == (source.quotes.precision == coarser)

  recorded = source.quotes.precision
  if recorded == coarser { return [] }

  var details = List<Text>(), changed = 0
  for market in source.quotes.markets {
    var changes = List<Text>()
    for quote, times in changed_prices(market.prices, coarser) {
      repeats = if times > 1 { " ({times} times)" } else { "" }
      changes.push("{recorded.show(quote)} to {coarser.show(coarser.cut(quote))}{repeats}")
      changed += times
    }

    for line in changes.chunks(changes_per_line) {
      details.push("{source.name}, {market.name}: {line.join(", ")}")
    }
  }

  summary = "Cutting {source.name} from steps of {recorded} to steps of {coarser} "
    + "changes {changed} of its {source.quotes.size().with_noun("price", "prices")}."
  details.insert(0, summary)
  details
}

// Counts the quotes of each price that cutting would change.
fn changed_prices(prices: [Price], coarser: Precision) -> Map<Price, Int> {
  claim every quote: Price {
    result.get(quote)
      == if prices.has(quote) and not coarser.holds(quote) {
        some(prices.count(other => other == quote))
      } else {
        none
      }
  }

  var counts = Map<Price, Int>()
  for quote in prices {
    if not coarser.holds(quote) { counts.increment(quote) }
  }

  counts
}
