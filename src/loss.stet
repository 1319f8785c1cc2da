// Says what detail is lost when prices are cut to a coarser precision.
import ./price { Precision, Price }
import ./survey { Market, Source }
import ./wording

part proofs/loss

const changes_per_line = 4

spec fn mentions(lines: [Text], start: Str, change: Str) -> Bool {
  any line in lines { line.starts_with(start) and line.contains(change) }
}

// Whether each of the market's prices that cutting changes is on a line that names the file and the
// market, along with what it becomes and how many times it was quoted.
spec fn lists_market(lines: [Text], source: Source, market: Market, coarser: Precision) -> Bool {
  every quote in market.prices {
    if coarser.cut(quote) != quote {
      mentions(
        lines,
        wording.heading(source, market),
        wording.change(source, coarser, quote, market.prices.count(other => other == quote)),
      )
    }
  }
}

pub spec fn lists_every_change(lines: [Text], source: Source, coarser: Precision) -> Bool {
  every market in source.quotes.markets { lists_market(lines, source, market, coarser) }
}

// Returns a summary, and then every price that changes. It's empty if the precision is the same.
pub fn describe(source: Source, coarser: Precision) -> List<Text> {
  claim result.is_empty() == (source.quotes.precision == coarser)
  claim if source.quotes.precision != coarser { lists_every_change(result, source, coarser) }

  // The summary counts the quotes that change.
  claim if source.quotes.precision != coarser {
    result[0] == wording.summary(source, coarser, count_changed(source.quotes.markets, coarser))
  }

  if source.quotes.precision == coarser { return [] }

  markets = source.quotes.markets
  var lines = [wording.summary(source, coarser, count_changed(markets, coarser))].list()
  for at, market in markets {
    invariant every earlier in markets[..at] { lists_market(lines, source, earlier, coarser) }

    lines.append(describe_market(source, market, coarser))
  }

  lines
}

fn count_changed(markets: [Market], coarser: Precision) -> Int {
  claim result == markets.sum(market => market.prices.count(quote => coarser.cut(quote) != quote))

  markets.sum(market => market.prices.count(quote => not coarser.holds(quote)))
}

// Returns the lines that list one market's changes.
pub fn describe_market(source: Source, market: Market, coarser: Precision) -> List<Text> {
  claim lists_market(result, source, market, coarser)

  // A market that loses nothing isn't listed.
  claim result.is_empty() == market.prices.all(quote => coarser.holds(quote))

  changes = changed_prices(market.prices, coarser)
    .entry_list()
    .map(change => wording.change(source, coarser, change.key, change.value))
  wrap(wording.heading(source, market), changes)
}

// Puts a few changes on each line.
fn wrap(start: Str, changes: [Text]) -> List<Text> {
  claim every change in changes { mentions(result, start, change) }
  claim result.is_empty() == changes.is_empty()

  var lines = List<Text>()
  for first in 0..changes.size by changes_per_line {
    lines.push(wording.cut_line(start, changes[first..].first_items(changes_per_line)))
  }

  lines
}

// Counts the quotes of each price that cutting would change.
fn changed_prices(prices: [Price], coarser: Precision) -> Map<Price, Int> {
  claim every quote: Price {
    result.get(quote)
      == if prices.has(quote) and not coarser.holds(quote) {
        some(prices.count(other => other == quote))
      } else {
        none
      }
  }

  var counts = Map<Price, Int>()
  for quote in prices {
    if not coarser.holds(quote) { counts.increment(quote) }
  }

  counts
}

// Returns the lines of changes that a redrawn plot has kept as notes about one of its markets. A
// note outlives a market that's left out, so it only counts while one of its prices is still there.
pub fn kept_about(source: Source, market: Market) -> List<Text> {
  prices = Set.of(market.prices)
  var kept = List<Text>(), latest_summary = ""
  for note in source.quotes.notes {
    if wording.is_summary(note) { latest_summary = note }
    line = wording.read_cut_line(note) else continue
    is_still_there = line.changes.any(((from, to)) => {
      price_after(from, to, source.quotes.precision) is some(quote) and prices.has(quote)
    })

    if is_still_there and line.is_about(market, latest_summary) { kept.push(note) }
  }

  kept
}

// Returns what's left at `precision` of a price that was cut. It's none for two prices that can't
// be from a cut, such as the range "40 to 45".
fn price_after(from: Price, to: Price, precision: Precision) -> Price? {
  if to < from and precision.cut(to) == precision.cut(from) { precision.cut(to) } else { none }
}
