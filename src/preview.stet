// Works out which open quotes would get another recommendation if a gauge's record were repaired.
import ./history { Change }
import ./inspection
import ./record { Record }
import ./repair { Repair }
import ./sizing { Rainfall, Recommendation, Stock }
import ./state { State }
import ./tank { Household }

data OpenQuote { id: Text, customer: Text, home: Household, recommendation: Recommendation }

// What a gauge's open quotes recommend now, so that many repairs can be tried against it.
pub type Baseline { readings: Record, stock: Stock, quotes: List<OpenQuote> }

pub fn Baseline.new(state: State, gauge: Str, readings: Record) -> Baseline {
  rainfall = Rainfall.of(readings)
  quotes = state.quotes
    .all_with_key(it => it.open_by_gauge, gauge)
    .to_list()
    .map(((id, quote)) => OpenQuote {
      id,
      customer: quote.customer,
      home: quote.home,
      recommendation: sizing.recommend(quote.home, rainfall, state.stock),
    })

  Baseline { readings, stock: state.stock, quotes }
}

// The repairs have to be proposals for the baseline's readings.
pub fn Baseline.changes_from(self, repairs: [Repair]) -> List<Change> {
  if @quotes.is_empty() { return [] }
  var readings = copy @readings
  for each_repair in repairs {
    if not each_repair.apply_to(edit readings) {
      panic("a proposal fits the readings that it was made from")
    }
  }

  @changes_under(readings)
}

fn Baseline.changes_under(self, readings: Record) -> List<Change> {
  // No quote is left out unless its recommendation is still right.
  claim every quote in @quotes { is_accounted_for(quote, result, readings, @stock) }
  claim every change in result { change.after != change.before }

  rainfall = Rainfall.of(readings)
  var changes = List<Change>()
  for quote in @quotes {
    after = sizing.recommend(quote.home, rainfall, @stock, likely: quote.recommendation)
    if after != quote.recommendation {
      changes.push(Change {
        quote: quote.id,
        customer: quote.customer,
        before: quote.recommendation,
        after,
      })
    }
  }

  changes
}

spec fn is_accounted_for(
  quote: OpenQuote,
  changes: [Change],
  readings: Record,
  stock: Stock,
) -> Bool {
  sizing.is_right(quote.recommendation, quote.home, readings, stock) or any change in changes {
    change.quote == quote.id and sizing.is_right(change.after, quote.home, readings, stock)
  }
}

// Two previews have the same token if they change the same quotes in the same way.
pub fn token_for(changes: [Change]) -> Text {
  inspection.fingerprint(
    changes.map(change => "{change.quote} {change.before} {change.after}").join(",")
  )
}
