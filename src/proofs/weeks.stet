part of weeks

spec fn batches_of(source: Source) -> [Batch] {
  monday = source.quotes.dates.week() else return []
  source.quotes.markets
    .filter(market => market.prices.size > 0)
    .map(market => Batch { monday, market })
}

spec fn batches_at(all: [Batch], name: Str) -> [Batch] {
  all.filter(batch => survey.name_key(batch.market.name) == survey.name_key(name))
}

spec fn prices_in(own: [Batch], monday: Date) -> [Price] {
  own.filter(batch => batch.monday == monday).flat_map(batch => batch.market.prices)
}

spec fn is_series_of(series: Series, own: [Batch], precision: Precision) -> Bool {
  go_forward(series.weeks)
    and (every batch in own {
      any week in series.weeks { week.monday == batch.monday }
    })
    and every week in series.weeks {
      is_permutation(week.prices, prices_in(own, week.monday).map(quote => precision.cut(quote)))
    }
}

proof fn markets_keep_prices(markets: [Market], week: Date, name: Str, monday: Date) {
  claim identical(
    prices_in(
      batches_at(
        markets
          .filter(market => market.prices.size > 0)
          .map(market => Batch { monday: week, market }),
        name,
      ),
      monday,
    ),
    if week == monday { survey.quoted_at(markets, name) } else { [] },
  )

  if markets.last() is some(last) {
    earlier = markets[..markets.size - 1]
    markets_keep_prices(earlier, week, name, monday)
    prove identical(markets, earlier + [last])
  }
}

proof fn plot_keeps_prices(source: Source, name: Str, monday: Date) {
  claim identical(
    prices_in(batches_at(batches_of(source), name), monday),
    if source.quotes.dates.lie_in_week(monday) {
      survey.quoted_at(source.quotes.markets, name)
    } else {
      []
    },
  )

  if source.quotes.dates.week() is some(week) {
    markets_keep_prices(source.quotes.markets, week, name, monday)
  }
}

proof fn batches_keep_prices(sources: [Source], name: Str, monday: Date) {
  claim identical(
    prices_in(batches_at(sources.flat_map(source => batches_of(source)), name), monday),
    survey.quoted_at(survey.markets_of(plots_in_week(sources, monday)), name),
  )

  if sources.last() is some(last) {
    earlier = sources[..sources.size - 1]
    batches_keep_prices(earlier, name, monday)
    plot_keeps_prices(last, name, monday)
  }
}

proof fn batches_keep_weeks(sources: [Source], name: Str, source: Source) {
  require sources.has(source)
  claim if source.quotes.has_quotes_from(name) and source.quotes.dates.week() is some(monday) {
    any batch in batches_at(sources.flat_map(plot => batches_of(plot)), name) {
      batch.monday == monday
    }
  }

  if source.quotes.dates.week() is some(monday) {
    prove every market in source.quotes.markets {
      if market.prices.size > 0 { batches_of(source).has(Batch { monday, market }) }
    }

    prove every batch in batches_of(source) {
      sources.flat_map(plot => batches_of(plot)).has(batch)
    }
  }
}

proof fn batches_keep_markets(sources: [Source], name: Str) {
  require every source in sources {
    not source.quotes.has_prices() or source.quotes.dates.week() is not none
  }

  claim (batches_at(sources.flat_map(source => batches_of(source)), name).size > 0)
    == sources.any(source => source.quotes.has_quotes_from(name))

  prove every source in sources {
    if source.quotes.has_quotes_from(name) {
      batches_at(sources.flat_map(plot => batches_of(plot)), name).size > 0
    }
  } by {
    batches_keep_weeks(sources, name, source)
  }

  prove every batch in sources.flat_map(plot => batches_of(plot)) {
    batch.market.prices.size > 0
      and any source in sources { source.quotes.markets.has(batch.market) }
  }
}
