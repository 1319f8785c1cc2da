// Finds two plots that would count one market's quotes from one day twice.
import ./dates { Day }
import ./survey { Source }

// A plot that has quotes from a market on a day, and how it spells that market.
data Visit { file: Text, market: Text, day: Day }

// The same for all the visits to one market on one day.
type VisitKey { market: Text, day: Day }

fn Visit.key(self) -> VisitKey { VisitKey { market: survey.name_key(@market), day: @day } }

// Names the first clash, if there is one.
pub fn describe(sources: [Source]) -> Text? {
  var seen = Map<VisitKey, Visit>()
  for source in sources {
    own = visits(source)
    for visit in own {
      if seen.get(visit.key()) is some(earlier) {
        return "{earlier.file} and {visit.file} both have {earlier.market} on {visit.day}, "
          + "which would double its quotes"
      }
    }

    for visit in own { seen[visit.key()] = visit }
  }

  none
}

// All of a plot's dates count for each market that it has quotes from.
fn visits(source: Source) -> List<Visit> {
  source.quotes.markets.flat_map(market => {
    days = if market.prices.is_empty() { [] } else { source.quotes.dates.known[..] }
    days.map(day => Visit { file: source.name, market: market.name, day })
  })
}
