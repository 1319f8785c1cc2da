// Says what detail is lost when prices are cut to a coarser precision.
import ./price { Precision, Price }
import ./survey { Market, Source }

part proofs/loss

const changes_per_line = 4

spec fn mentions(lines: [Text], start: Str, change: Str) -> Bool {
  any line in lines { line.starts_with(start) and line.contains(change) }
}

// Whether each of the market's prices that cutting changes is on a line that names the file and the
// market, along with what it becomes and how many times it was quoted.
spec fn lists_market(lines: [Text], source: Source, market: Market, coarser: Precision) -> Bool {
  every quote in market.prices {
    if coarser.cut(quote) != quote {
      mentions(
        lines,
        heading(source, market),
        wording(source, coarser, quote, market.prices.count(other => other == quote)),
      )
    }
  }
}

pub spec fn lists_every_change(lines: [Text], source: Source, coarser: Precision) -> Bool {
  every market in source.quotes.markets { lists_market(lines, source, market, coarser) }
}

// Returns a summary, and then every price that changes. It's empty if the precision is the same.
pub fn describe(source: Source, coarser: Precision) -> List<Text> {
  claim result.is_empty() == (source.quotes.precision == coarser)
  claim if source.quotes.precision != coarser { lists_every_change(result, source, coarser) }

  // The summary counts the quotes that change.
  claim if source.quotes.precision != coarser {
    result[0] == summary(source, coarser, count_changed(source.quotes.markets, coarser))
  }

  if source.quotes.precision == coarser { return [] }

  markets = source.quotes.markets
  var lines = [summary(source, coarser, count_changed(markets, coarser))].list()
  for at, market in markets {
    invariant every earlier in markets[..at] { lists_market(lines, source, earlier, coarser) }

    lines.append(describe_market(source, market, coarser))
  }

  lines
}

fn count_changed(markets: [Market], coarser: Precision) -> Int {
  claim result == markets.sum(market => market.prices.count(quote => coarser.cut(quote) != quote))

  markets.sum(market => market.prices.count(quote => not coarser.holds(quote)))
}

// Returns the lines that list one market's changes.
pub fn describe_market(source: Source, market: Market, coarser: Precision) -> List<Text> {
  claim lists_market(result, source, market, coarser)

  // A market that loses nothing isn't listed.
  claim result.is_empty() == market.prices.all(quote => coarser.holds(quote))

  changes = changed_prices(market.prices, coarser)
    .entry_list()
    .map(change => wording(source, coarser, change.key, change.value))
  wrap(heading(source, market), changes)
}

// Returns the lines of changes that a redrawn plot has kept as notes about one of its markets. A
// note outlives a market that's left out, so it only counts while one of its prices is still there.
pub fn kept_about(source: Source, market: Market) -> List<Text> {
  prices = Set.of(market.prices)
  var kept = List<Text>(), latest_summary = ""
  for note in source.quotes.notes {
    if note.starts_with("Cutting ") and note.ends_with(".") { latest_summary = note }

    // A file's name can have a colon, and a market's can't.
    (place, some(changes)) = note.cut_last(':') else continue
    remains = changes.split(',').filter_map(change => price_after(change, source.quotes.precision))
    if remains.any(quote => prices.has(quote)) and names_market(place, latest_summary, market) {
      kept.push(note)
    }
  }

  kept
}

// Returns what's left at `precision` of the price in a change that `wording` wrote. It's none for
// any other words, such as the range "40 to 45".
fn price_after(change: Str, precision: Precision) -> Price? {
  words = change.words().list()
  if words is not [_, "to", _] | [_, "to", _, _, "times)"] { return none }
  (from, to) = (try price.parse(words[0]), try price.parse(words[2]))
  if to < from and precision.cut(to) == precision.cut(from) { precision.cut(to) } else { none }
}

// Whether `place`, from a `heading`, names this market. The file's name and the market's can both
// have commas, so the summary above it says where the file's ends. Without one, any comma may.
fn names_market(place: Str, summary_above: Str, market: Market) -> Bool {
  pieces = place.split_text(", ")
  readings = List.filled_by(pieces.size - 1, at => {
    (pieces[..=at].join(", "), pieces[at + 1..].join(", "))
  })

  for (file, name) in readings {
    if summary_above.starts_with(survey.tidy("Cutting {file} from steps of")) {
      return market.is_named(name)
    }
  }

  readings.any(((_, name)) => market.is_named(name))
}

// Puts a few changes on each line.
fn wrap(start: Str, changes: [Text]) -> List<Text> {
  claim every change in changes { mentions(result, start, change) }
  claim result.is_empty() == changes.is_empty()

  var lines = List<Text>()
  for first in 0..changes.size by changes_per_line {
    lines.push(line_of(start, changes[first..].first_items(changes_per_line)))
  }

  lines
}

fn line_of(start: Str, changes: [Text]) -> Text {
  claim result.starts_with(start) and every change in changes { result.contains(change) }

  proof joined_contains_each(start, changes, ", ")
  "{start}{changes.join(", ")}"
}

fn summary(source: Source, coarser: Precision, changed: Int) -> Text {
  prices = source.quotes.size().with_noun("price", "prices")
  counted = if source.is_partial { "the {prices} chosen from it" } else { "its {prices}" }
  "Cutting {source.name} from steps of {source.quotes.precision} to steps of {coarser} "
    + "changes {changed} of {counted}."
}

fn heading(source: Source, market: Market) -> Text { "{source.name}, {market.name}: " }

fn wording(source: Source, coarser: Precision, quote: Price, times: Int) -> Text {
  repeats = if times > 1 { " ({times} times)" } else { "" }
  "{source.quotes.precision.show(quote)} to {coarser.show(coarser.cut(quote))}{repeats}"
}

// Counts the quotes of each price that cutting would change.
fn changed_prices(prices: [Price], coarser: Precision) -> Map<Price, Int> {
  claim every quote: Price {
    result.get(quote)
      == if prices.has(quote) and not coarser.holds(quote) {
        some(prices.count(other => other == quote))
      } else {
        none
      }
  }

  var counts = Map<Price, Int>()
  for quote in prices {
    if not coarser.holds(quote) { counts.increment(quote) }
  }

  counts
}
