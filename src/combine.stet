// Pools several plots' prices, market by market.
import ./loss
import ./price { Precision, Price }
import ./survey { Market, Source, Survey }
import ./unit

// The survey's notes end with the losses, so that they stay with a plot that's drawn from it.
pub data Combined { quotes: Survey, losses: List<Text> }

pub data Refusal { message: Text, details: List<Text> = [] }

// Keeps just the named markets, and the plots that have one of them. No names means every market.
pub fn select(sources: [Source], names: [Text]) -> List<Source> {
  if names.is_empty() { return sources }
  for name in names {
    if not sources.any(source => source.quotes.markets.any(market => market.is_named(name))) {
      fail Refusal { message: "there's no market called `{name}`" }
    }
  }

  var chosen = copy sources
  for edit source in chosen {
    source.quotes.markets.retain(market => names.any(name => market.is_named(name)))
  }

  chosen.retain(source => not source.quotes.markets.is_empty())
  chosen
}

// Prices are only cut if the caller asks for a precision.
pub fn combine(sources: [Source], asked: Precision?) -> Combined {
  require sources.size > 0

  // Units are never mixed, and no plot is passed off as finer than it was recorded.
  claim if succeeds {
    every source in sources {
      unit.is_same(source.quotes.unit, result.quotes.unit)
        and source.quotes.precision.step <= result.quotes.precision.step
    }
  }

  // A plot only changes its precision on request, and then what it loses is reported.
  claim if succeeds and asked is none {
    every source in sources { source.quotes.precision == result.quotes.precision }
  }

  claim if succeeds {
    result.losses == sources.flat_map(source => loss.describe(source, result.quotes.precision))
      and result.quotes.notes.ends_with(result.losses)
  }

  shared_unit = common_unit(sources)
  precision = common_precision(sources, asked)
  losses = sources.flat_map(source => loss.describe(source, precision))
  if asked is none and sources.any(source => source.quotes.precision != precision) {
    fail Refusal {
      message: "the plots differ in precision. To accept this loss, add --precision {precision}",
      details: losses,
    }
  }

  titles = sources.map(source => source.quotes.title).filter(title => not title.is_empty())
  quotes = Survey {
    title: Set.of(titles).keys().join("; "),
    unit: shared_unit,
    precision,
    markets: pool(sources.flat_map(source => source.quotes.markets), precision),
    notes: sources.flat_map(source => source.quotes.notes) + losses,
  }

  Combined { quotes, losses }
}

fn common_unit(sources: [Source]) -> Text {
  first = sources[0]
  for source in sources {
    if not unit.is_same(source.quotes.unit, first.quotes.unit) {
      fail Refusal { message: "the keys' units differ: {unit_of(first)}, but {unit_of(source)}" }
    }
  }

  first.quotes.unit
}

fn unit_of(source: Source) -> Text {
  if source.quotes.unit.is_empty() { return "{source.name} has none" }
  "{source.name} has `{source.quotes.unit}`"
}

fn common_precision(sources: [Source], asked: Precision?) -> Precision {
  coarsest = sources.max_by(source => source.quotes.precision.step) else panic("there's a source")
  recorded = coarsest.quotes.precision
  precision = asked else recorded
  if precision.step < recorded.step {
    fail Refusal {
      message: "{coarsest.name} is in steps of {recorded}, so steps of {precision} would invent digits",
    }
  }

  precision
}

// Markets keep the order, and the spelling, that they first appear in.
fn pool(markets: [Market], precision: Precision) -> List<Market> {
  by_name = markets.group_by(market => survey.name_key(market.name))
  by_name.values().map(weeks => Market { name: weeks[0].name, prices: merge(weeks, precision) })
}

// Puts one market's prices from several plots in order.
fn merge(weeks: [Market], precision: Precision) -> List<Price> {
  // Even when prices are cut, no quote is dropped or added.
  claim result.size == weeks.sum(week => week.prices.size)

  // If none needs cutting, each price is there as many times as it was quoted.
  claim if weeks.flat_map(week => week.prices).all(quote => precision.holds(quote)) {
    is_permutation(result, weeks.flat_map(week => week.prices))
  }

  weeks.flat_map(week => week.prices).map(quote => precision.cut(quote)).sorted()
}
