// Compares markets by their medians.
import unicode
import ./price { Precision, Price }
import ./survey { Market, Survey }

// It has one more place than a price, so the point halfway between two prices is exact.
pub type Median = Decimal(7)

type Standing { name: Text, median: Median, sorted: List<Price> }

pub fn median(sorted: [Price]) -> Median {
  proved require sorted.size > 0 and sorted.is_sorted()

  // It's the middle price, or halfway between the two middle ones.
  claim if sorted.size % 2 == 1 {
    result.units == 10 * sorted[sorted.size / 2].units
  } else {
    result.units - 10 * sorted[sorted.size / 2 - 1].units
      == 10 * sorted[sorted.size / 2].units - result.units
  }

  Median.units((sorted[(sorted.size - 1) / 2].units + sorted[sorted.size / 2].units) * 5)
}

fn standing(market: Market) -> Standing? {
  claim (result is none) == market.prices.is_empty()
  claim if result is some(own) {
    own.name == market.name
      and own.sorted == market.prices.sorted()
      and own.median == median(own.sorted)
  }

  // At least half of the quotes are at or below the median, and at least half at or above it.
  claim if result is some(own) {
    2 * market.prices.count(quote => 10 * quote.units <= own.median.units) >= market.prices.size
      and 2 * market.prices.count(quote => 10 * quote.units >= own.median.units)
        >= market.prices.size
  }

  if market.prices.is_empty() { return none }
  sorted = market.prices.sorted()
  Standing { name: market.name, median: median(sorted), sorted }
}

// Lists the markets from the lowest median up, and then says how far apart they are.
pub fn report(quotes: Survey) -> Text {
  require quotes.size() > 0

  ranking = quotes.markets.filter_map(standing).sorted_by(own => own.median)
  "{tabulate(ranking, quotes)}\n{verdict(ranking, quotes)}{ending(quotes)}"
}

// Ends a report with the markets that have no quotes, and then the notes.
pub fn ending(quotes: Survey) -> Text {
  var text = ""
  for market in quotes.markets {
    if market.prices.is_empty() { text += "{market.name} has no quotes.\n" }
  }

  text + quotes.footnotes()
}

fn tabulate(ranking: [Standing], quotes: Survey) -> Text {
  var rows: List<List<Text>> = [["Market", "Quotes", "Lowest", "Median", "Highest"]]
  for own in ranking {
    rows.push([
      own.name,
      "{own.sorted.size}",
      quotes.precision.show(own.sorted[0]),
      show(own.median, quotes.precision),
      quotes.precision.show(own.sorted[own.sorted.size - 1]),
    ])
  }

  unicode.format_table(rows, [:left, :right, :right, :right, :right])
}

fn verdict(ranking: [Standing], quotes: Survey) -> Text {
  cheapest = ranking[0]
  var text = "The median at {cheapest.name} is {with_unit(cheapest.median, quotes)}.\n"
  for other in ranking[1..] {
    gap = other.median - cheapest.median
    relation = if gap == 0 { "the same as" } else { "{with_unit(gap, quotes)} higher than" }
    text += "At {other.name} it's {relation} at {cheapest.name}.\n"
  }

  text
}

// Writes a median, or a difference of two, with the plots' decimal places, or more if it has them.
pub fn show(amount: Median, precision: Precision) -> Text { precision.trim_zeros(amount.text()) }

pub fn with_unit(amount: Median, quotes: Survey) -> Text {
  "{show(amount, quotes.precision)} {quotes.unit}".trim_end()
}
