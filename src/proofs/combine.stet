part of combine

proof fn choosing_keeps_markets(sources: [Source], names: [Text]) {
  claim identical(
    markets_of(chosen_from(sources, names)),
    markets_of(sources).filter(market => names.any(name => market.is_named(name))),
  )

  if sources.last() is some(last) {
    earlier = sources[..sources.size - 1]
    choosing_keeps_markets(earlier, names)
  }
}

proof fn choosing_keeps_prices(sources: [Source], names: [Text], name: Text) {
  require names.has(name)
  claim survey.quoted_at(markets_of(chosen_from(sources, names)), name)
    == survey.quoted_at(markets_of(sources), name)

  choosing_keeps_markets(sources, names)
  narrowing_keeps_name(markets_of(sources), names, name)
}

proof fn narrowing_keeps_name(markets: [Market], names: [Text], name: Text) {
  require names.has(name)
  claim survey.quoted_at(markets.filter(market => names.any(other => market.is_named(other))), name)
    == survey.quoted_at(markets, name)

  if markets.last() is some(last) {
    earlier = markets[..markets.size - 1]
    narrowing_keeps_name(earlier, names, name)
    prove identical(markets, earlier + [last])
    prove if last.is_named(name) { names.any(other => last.is_named(other)) }
  }
}

proof fn nothing_is_cut(pooled: [Market], sources: [Source], precision: Precision) {
  require is_pool_of(pooled, markets_of(sources), precision)
  require every source in sources {
    source.quotes.is_exact() and source.quotes.precision == precision
  }

  claim every market in pooled {
    is_permutation(market.prices, survey.quoted_at(markets_of(sources), market.name))
  }

  prove every week in markets_of(sources) {
    every quote in week.prices { precision.holds(quote) }
  }

  prove every market in pooled {
    every quote in survey.quoted_at(markets_of(sources), market.name) {
      precision.cut(quote) == quote
    }
  }

  prove every market in pooled {
    identical(
      survey.quoted_at(markets_of(sources), market.name).map(quote => precision.cut(quote)),
      survey.quoted_at(markets_of(sources), market.name),
    )
  }
}

proof fn pooling_keeps_quotes(pooled: Survey, markets: [Market], own: Market) {
  require is_pool_of(pooled.markets, markets, pooled.precision)
  require markets.has(own), own.prices.size > 0
  claim pooled.has_quotes_from(own.name)
}

proof fn pooling_keeps_clashes(pooled: Survey, sources: [Source], source: Source) {
  require is_pool_of(pooled.markets, markets_of(sources), pooled.precision)
  require are_dates_of(pooled.dates, sources), sources.has(source)
  claim every other: Survey {
    if clash.is_between(source.quotes, other) { clash.is_between(pooled, other) }
  }

  prove every own in source.quotes.markets {
    if own.prices.size > 0 { pooled.has_quotes_from(own.name) }
  } by {
    pooling_keeps_quotes(pooled, markets_of(sources), own)
  }
}
