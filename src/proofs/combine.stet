part of combine

proof fn nothing_is_cut(pooled: [Market], sources: [Source], precision: Precision) {
  require is_pool_of(pooled, markets_of(sources), precision)
  require every source in sources {
    source.quotes.is_exact() and source.quotes.precision == precision
  }

  claim every market in pooled {
    is_permutation(market.prices, survey.quoted_at(markets_of(sources), market.name))
  }

  prove every own in markets_of(sources) {
    every quote in own.prices { precision.holds(quote) }
  }

  prove every market in pooled {
    every quote in survey.quoted_at(markets_of(sources), market.name) {
      precision.cut(quote) == quote
    }
  }

  prove every market in pooled {
    identical(
      survey.quoted_at(markets_of(sources), market.name).map(quote => precision.cut(quote)),
      survey.quoted_at(markets_of(sources), market.name),
    )
  }
}

proof fn pooling_keeps_quotes(pooled: Survey, markets: [Market], own: Market) {
  require is_pool_of(pooled.markets, markets, pooled.precision)
  require markets.has(own), own.prices.size > 0
  claim pooled.has_quotes_from(own.name)
}

proof fn pooling_keeps_clashes(pooled: Survey, sources: [Source], source: Source) {
  require is_pool_of(pooled.markets, markets_of(sources), pooled.precision)
  require are_dates_of(pooled.dates, sources), sources.has(source)
  claim every other: Survey {
    if clash.is_between(source.quotes, other) { clash.is_between(pooled, other) }
  }

  prove every own in source.quotes.markets {
    if own.prices.size > 0 { pooled.has_quotes_from(own.name) }
  } by {
    pooling_keeps_quotes(pooled, markets_of(sources), own)
  }
}
