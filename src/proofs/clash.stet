part of clash

spec fn is_visit_to(visit: Visit, market: Market) -> Bool {
  market.prices.size > 0 and visit.key.name_key == survey.name_key(market.name)
}

// Whether there's a visit for each known day of each market that has quotes, and no other.
spec fn are_visits_of(own: [Visit], quotes: Survey) -> Bool {
  (every visit in own {
    quotes.dates.known.has(visit.key.day)
      and any market in quotes.markets { is_visit_to(visit, market) }
  })
    and every market in quotes.markets {
      every day in quotes.dates.known {
        market.prices.size == 0
          or any visit in own { is_visit_to(visit, market) and visit.key.day == day }
      }
    }
}

spec fn share_a_key(a: [Visit], b: [Visit]) -> Bool {
  any first in a {
    any second in b { first.key == second.key }
  }
}

proof fn clashes_share_a_key(a: Survey, in_a: [Visit], b: Survey, in_b: [Visit]) {
  require are_visits_of(in_a, a), are_visits_of(in_b, b)
  claim share_a_key(in_a, in_b) == is_between(a, b)
}
