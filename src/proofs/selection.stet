part of selection

proof fn choosing_keeps_markets(sources: [Source], names: [Text]) {
  claim identical(
    markets_of(chosen_from(sources, names)),
    markets_of(sources).filter(market => names.any(name => market.is_named(name))),
  )

  if sources.last() is some(last) {
    earlier = sources[..sources.size - 1]
    choosing_keeps_markets(earlier, names)
  }
}

proof fn choosing_keeps_prices(sources: [Source], names: [Text], name: Text) {
  require names.has(name)
  claim survey.quoted_at(markets_of(chosen_from(sources, names)), name)
    == survey.quoted_at(markets_of(sources), name)

  choosing_keeps_markets(sources, names)
  narrowing_keeps_name(markets_of(sources), names, name)
}

proof fn narrowing_keeps_name(markets: [Market], names: [Text], name: Text) {
  require names.has(name)
  claim survey.quoted_at(markets.filter(market => names.any(other => market.is_named(other))), name)
    == survey.quoted_at(markets, name)

  if markets.last() is some(last) {
    earlier = markets[..markets.size - 1]
    narrowing_keeps_name(earlier, names, name)
    prove identical(markets, earlier + [last])
    prove if last.is_named(name) { names.any(other => last.is_named(other)) }
  }
}
