// Works out which open quotes would get another recommendation if a gauge's record were repaired,
// or had other estimates.
part proofs/preview

import ./estimate { Gap, Weather }
import ./fingerprint
import ./history { Change, Decision }
import ./inspection
import ./record { Record }
import ./repair { Repair }
import ./sizing { Rainfall, Recommendation, Stock }
import ./state { State }
import ./tank { Household }

data OpenQuote {
  id: Text,
  customer: Text,
  home: Household,
  recommendation: Recommendation,
  if_dry: Recommendation,  // Most repairs leave this as it is, so a search starts from it.
}

// What a gauge's open quotes recommend now, so that many repairs can be tried against it.
pub type Baseline { weather: Weather, gaps: List<Gap>, stock: Stock, quotes: List<OpenQuote> }
  claim every quote in @quotes {
    sizing.is_right(quote.recommendation, quote.home, @weather, @stock)
  }
  claim @weather.uses(@gaps)
  claim every at, quote in @quotes {
    every earlier in 0..at { @quotes[earlier].id != quote.id }
  }

pub fn Baseline.new(state: State, gauge: Str, readings: Record) -> Baseline {
  claim result.is_of(state, gauge, readings)

  gaps = state.estimated_gaps(gauge)
  weather = Weather(readings, gaps)
  dry = Rainfall.if_missing_were_dry(weather)
  left_out = Rainfall.if_missing_were_left_out(weather)
  quotes = state.quotes.all_with_key(it => it.open_by_gauge, gauge).to_list().map(((id, quote)) => {
    if_dry = sizing.size_for(quote.home, dry, state.stock)
    recommendation = sizing.recommend(quote.home, if_dry, left_out, state.stock)
    OpenQuote { id, customer: quote.customer, home: quote.home, recommendation, if_dry }
  })

  Baseline { weather, gaps, stock: state.stock, quotes }
}

// It has all of the gauge's open quotes, and no others.
pub spec fn Baseline.is_of(self, state: State, gauge: Str, readings: Record) -> Bool {
  @weather.readings == readings
    and @gaps == state.gaps_of(gauge)
    and @stock == state.stock
    and every listed in @quotes {
      state.quotes.row(listed.id) is some(quote)
        and quote.closed_with is none
        and quote.gauge == gauge
        and listed.customer == quote.customer
        and listed.home == quote.home
    }
    and every id: Text {
      if state.quotes.row(id) is some(quote)
          and quote.closed_with is none
          and quote.gauge == gauge {
        any listed in @quotes { listed.id == id }
      }
    }
}

// What these repairs would change. They have to be proposals for the baseline's readings, and may
// put estimates out of use, or back in.
pub fn Baseline.changes_if_repaired(self, repairs: [Repair]) -> List<Change> {
  claim @foresees_repairs(result, repairs)

  if @quotes.is_empty() { return [] }
  var readings = copy @weather.readings
  for at, each_repair in repairs {
    invariant history.is_replay(readings, @weather.readings, accepting(repairs[..at]))

    if not each_repair.apply_to(edit readings) {
      panic("a proposal fits the readings that it was made from")
    }
  }

  @changes_in_weather(Weather(readings, @gaps))
}

// Other changes wait while the routine repairs are picked out, so this keeps that to a few seconds.
// It allows ten years of weekends with five quotes, even in a record that begins in 1850.
const max_days_run = 250_000_000

// Picks out, in order, the proposals that change no recommendation. Each is tried on top of those
// picked before it, since repairs that change nothing one at a time can change a tank together.
// It stops early if trying them all would take too long.
pub fn Baseline.routine_among(self, proposals: [Repair]) -> List<Repair> {
  claim every picked in result { proposals.has(picked) }
  claim @foresees_repairs([], result)

  // No recommendation changes on the way either, so none is changed by one and put back by another.
  claim every count in 0..result.size { @foresees_repairs([], result[..count]) }
  claim if @quotes.is_empty() { result == proposals }

  if @quotes.is_empty() { return copy proposals }

  // Each try goes through the record once for each quote, and once to get its rainfall ready.
  days_each = @weather.readings.days.size * (@quotes.size + 1)
  var routine = List<Repair>(), readings = copy @weather.readings
  for at, proposal in proposals {
    invariant history.is_replay(readings, @weather.readings, accepting(routine))

    if (at + 1) * days_each > max_days_run { break }
    var tried = copy readings
    if not proposal.apply_to(edit tried) {
      panic("a proposal fits the readings that it was made from")
    }

    weather = Weather(tried, @gaps)
    if @changes_in_weather(weather).is_empty() {
      routine.push(proposal)
      prove history.is_replay(tried, @weather.readings, accepting(routine))
      readings = tried
    }
  }

  routine
}

// What these estimates would change, in place of the saved ones.
pub fn Baseline.changes_if_estimated(self, gaps: [Gap]) -> List<Change> {
  claim @foresees_estimates(result, gaps)

  @changes_in_weather(Weather(@weather.readings, gaps))
}

// What would change if the quotes were worked out from this weather, whatever brought it about.
fn Baseline.changes_in_weather(self, weather: Weather) -> List<Change> {
  claim @differs_by(result, weather)

  dry = Rainfall.if_missing_were_dry(weather)
  left_out = Rainfall.if_missing_were_left_out(weather)
  var changes = List<Change>()
  for quote in @quotes {
    if_dry = sizing.size_for(quote.home, dry, @stock, likely: quote.if_dry)
    after = sizing.recommend(quote.home, if_dry, left_out, @stock)
    if after != quote.recommendation {
      changes.push(Change {
        quote: quote.id,
        customer: quote.customer,
        before: quote.recommendation,
        after,
      })
    }
  }

  changes
}

// These are the changes that making the repairs would bring, with the saved estimates.
pub spec fn Baseline.foresees_repairs(self, changes: [Change], repairs: [Repair]) -> Bool {
  @lists_its_quotes(changes) and every later: Weather {
    if history.is_replay(later.readings, @weather.readings, accepting(repairs))
        and later.uses(@gaps) {
      @differs_by(changes, later)
    }
  }
}

spec fn accepting(repairs: [Repair]) -> [Decision] {
  repairs.map(each => Decision { repair: each, verdict: :accepted, by: "", at: Moment.epoch() })
}

// These are the changes that the estimates would bring, with the readings as they are.
pub spec fn Baseline.foresees_estimates(self, changes: [Change], gaps: [Gap]) -> Bool {
  @lists_its_quotes(changes) and every later: Weather {
    if later.readings == @weather.readings and later.uses(gaps) { @differs_by(changes, later) }
  }
}

spec fn Baseline.lists_its_quotes(self, changes: [Change]) -> Bool {
  history.lists_each_quote_once(changes) and every change in changes {
    any quote in @quotes {
      change.quote == quote.id and change.customer == quote.customer
    }
  }
}

// Every change is real, and no quote is left out unless its recommendation is still right.
spec fn Baseline.differs_by(self, changes: [Change], weather: Weather) -> Bool {
  every change in changes {
    any quote in @quotes { is_change_to(quote, change, weather, @stock) }
  }
    and every quote in @quotes { is_accounted_for(quote, changes, weather, @stock) }
    and history.lists_each_quote_once(changes)
}

spec fn is_change_to(quote: OpenQuote, change: Change, weather: Weather, stock: Stock) -> Bool {
  change.quote == quote.id
    and change.customer == quote.customer
    and change.before == quote.recommendation
    and change.after != change.before
    and sizing.is_right(change.after, quote.home, weather, stock)
}

spec fn is_accounted_for(
  quote: OpenQuote,
  changes: [Change],
  weather: Weather,
  stock: Stock,
) -> Bool {
  sizing.is_right(quote.recommendation, quote.home, weather, stock) or any change in changes {
    change.quote == quote.id and sizing.is_right(change.after, quote.home, weather, stock)
  }
}

// Between the two states, each quote that's listed goes from its `before` to its `after`, and every
// other quote, on any gauge, recommends what it did.
pub spec fn comes_true(changes: [Change], before: State, after: State) -> Bool {
  history.lists_each_quote_once(changes)
    and every change in changes { before.quotes.row(change.quote)?.customer == change.customer }
    and identical(before.quotes, after.quotes)
    and every id: Text { is_reported(changes, id, before, after) }
}

spec fn is_reported(changes: [Change], id: Str, before: State, after: State) -> Bool {
  quote = before.quotes.row(id) else return true
  every was: Recommendation {
    every now: Recommendation {
      if before.recommends(quote, was) and after.recommends(quote, now) {
        reports(changes, id, was, now)
      }
    }
  }
}

spec fn reports(changes: [Change], id: Str, was: Recommendation, now: Recommendation) -> Bool {
  (was != now) == any change in changes { change.quote == id } and every change in changes {
    change.quote != id or change.before == was and change.after == now
  }
}

// The only difference is these further decisions on this gauge.
pub spec fn adds_decisions(before: State, after: State, gauge: Str, added: [Decision]) -> Bool {
  identical(after, State { ..before, decisions: after.decisions })
    and after.decisions_on(gauge) == before.decisions_on(gauge) + added
    and every other: Text {
      other == gauge or after.decisions_on(other) == before.decisions_on(other)
    }
}

// These decisions accept those repairs, one for one.
pub spec fn accepts_each(decisions: [Decision], repairs: [Repair]) -> Bool {
  decisions.size == repairs.size and every at, decision in decisions {
    decision.repair == repairs[at] and history.is_in_effect_spec(decision)
  }
}

// The only difference is this gauge's estimates.
pub spec fn sets_estimates(before: State, after: State, gauge: Str) -> Bool {
  identical(after, State { ..before, estimates: after.estimates })
    and after.estimates.differs_only_at(before.estimates, gauge)
}

// Two previews have the same token if they change the same quotes in the same way.
pub fn token_for(changes: [Change]) -> Text {
  fingerprint.of(changes.map(change => "{change.quote} {change.before} {change.after}").join(","))
}
