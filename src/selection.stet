// Chooses the markets that are named with --market.
import ./findings { Refusal }
import ./survey { Market, Source, Survey, markets_of }

part proofs/selection

spec fn narrowed(source: Source, names: [Text]) -> Source {
  markets = source.quotes.markets.filter(market => names.any(name => market.is_named(name)))
  is_partial = source.is_partial or any market in source.quotes.markets {
    market.prices.size > 0 and every name in names { not market.is_named(name) }
  }

  Source { ..source, quotes: Survey { ..source.quotes, markets }, is_partial }
}

spec fn chosen_from(sources: [Source], names: [Text]) -> [Source] {
  sources.map(source => narrowed(source, names)).filter(source => source.quotes.markets.size > 0)
}

// No names means every market.
fn keeps_all(names: [Text]) -> Bool { names.is_empty() }

pub fn keeps(names: [Text], market: Market) -> Bool { keeps_all(names) or market.is_among(names) }

// Keeps just the named markets, and the plots that have one of them.
pub fn select(sources: [Source], names: [Text]) -> List<Source> {
  // It's refused just when a name is in none of the plots.
  claim fails == names.any(
    name => not sources.any(source => source.quotes.markets.any(market => market.is_named(name)))
  )

  // Choosing never loses a chosen market's prices, or gives it another's.
  claim if succeeds {
    every name in names {
      survey.quoted_at(markets_of(result), name) == survey.quoted_at(markets_of(sources), name)
    }
  }

  // The other markets are left out, and each plot keeps its own name, key and notes. It's
  // marked as partial just when it loses a quote.
  claim if succeeds {
    result == if names.is_empty() { sources } else { chosen_from(sources, names) }
  }

  if keeps_all(names) { return sources }
  for name in names {
    if not sources.any(source => source.quotes.markets.any(market => market.is_named(name))) {
      fail Refusal { message: "there's no market called `{name}`" }
    }
  }

  var chosen = copy sources
  for at, edit source in chosen {
    invariant every i in 0..at { identical(chosen[i], narrowed(sources[i], names)) }
    invariant every i in at..sources.size { identical(chosen[i], sources[i]) }

    if source.quotes.markets.any(market => not market.is_among(names) and market.prices.size > 0) {
      source.is_partial = true
    }

    source.quotes.markets.retain(market => market.is_among(names))
  }

  prove identical(chosen, sources.map(source => narrowed(source, names)))

  chosen.retain(source => not source.quotes.markets.is_empty())
  prove every name in names {
    survey.quoted_at(markets_of(chosen), name) == survey.quoted_at(markets_of(sources), name)
  } by {
    choosing_keeps_prices(sources, names, name)
  }

  chosen
}

// Says what `select` leaves out of a plot that lacks a named market, which it may have misspelled.
pub fn omission(source: Source, names: [Text]) -> Text? {
  // There's a line just when the plot lacks a chosen market, and has one that isn't chosen.
  claim (result is not none)
    == ((any name in names {
      every market in source.quotes.markets { not market.is_named(name) }
    })
      and any market in source.quotes.markets {
        every name in names { not market.is_named(name) }
      })

  markets = source.quotes.markets
  missing = names.filter(name => not markets.any(market => market.is_named(name)))
  left_out = markets.filter(market => not market.is_among(names))
  if missing.is_empty() or left_out.is_empty() { return none }

  distinct = missing.group_by(name => survey.name_key(name)).values().map(same => same[0])
  "{source.name} has no {distinct.join(" or ")}. "
    + "Left out: {left_out.map(market => market.name).join(", ")}"
}
