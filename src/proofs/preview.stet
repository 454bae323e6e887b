// Why a preview comes true once its repair or its estimates are accepted.
part of preview

pub proof fn acceptance_comes_true(
  before: State,
  after: State,
  gauge: Str,
  decision: Decision,
  baseline: Baseline,
  readings: Record,
) {
  require adds_decision(before, after, gauge, decision), history.is_in_effect_spec(decision)
  require before.is_repaired_as(gauge, readings), baseline.is_of(before, gauge, readings)
  require baseline.foresees_repairs(decision.changes, [decision.repair])
  claim comes_true(decision.changes, before, after)

  prove every id: Text { is_reported(decision.changes, id, before, after) } by {
    quote_comes_true(before, after, gauge, decision, baseline, readings, id)
  }
}

proof fn quote_comes_true(
  before: State,
  after: State,
  gauge: Str,
  decision: Decision,
  baseline: Baseline,
  readings: Record,
  id: Str,
) {
  require adds_decision(before, after, gauge, decision), history.is_in_effect_spec(decision)
  require before.is_repaired_as(gauge, readings), baseline.is_of(before, gauge, readings)
  require baseline.foresees_repairs(decision.changes, [decision.repair])
  claim is_reported(decision.changes, id, before, after)

  if before.quotes.row(id) is some(quote) {
    if quote.closed_with is none and quote.gauge == gauge {
      prove every later: Weather {
        if after.has_weather(gauge, later) { baseline.differs_by(decision.changes, later) }
      } by {
        replay_goes_on(
          readings,
          later.readings,
          before.upload_of(gauge),
          before.decisions_on(gauge),
          decision,
        )
      }
    }
  }
}

pub proof fn routine_changes_nothing(
  before: State,
  after: State,
  gauge: Str,
  repairs: [Repair],
  baseline: Baseline,
  readings: Record,
) {
  require accepts_all(before, after, gauge, repairs)
  require before.is_repaired_as(gauge, readings), baseline.is_of(before, gauge, readings)
  require baseline.foresees_repairs([], repairs)
  claim comes_true([], before, after)

  prove every id: Text { is_reported([], id, before, after) } by {
    if before.quotes.row(id) is some(quote) {
      if quote.closed_with is none and quote.gauge == gauge {
        prove every later: Weather {
          if after.has_weather(gauge, later) { baseline.differs_by([], later) }
        } by {
          replay_goes_through(
            readings,
            later.readings,
            before.upload_of(gauge),
            before.decisions_on(gauge),
            after.decisions_on(gauge),
            repairs,
          )
        }
      }
    }
  }
}

pub proof fn estimates_come_true(
  before: State,
  after: State,
  gauge: Str,
  changes: [Change],
  baseline: Baseline,
  readings: Record,
) {
  require sets_estimates(before, after, gauge)
  require before.is_repaired_as(gauge, readings), baseline.is_of(before, gauge, readings)
  require baseline.foresees_estimates(changes, after.gaps_of(gauge))
  claim comes_true(changes, before, after)

  prove every other: Text { after.decisions_on(other) == before.decisions_on(other) } by {
    state.same_rows_same_decisions(before, after, other, before.decisions.count_in(:under(other)))
  }

  prove every id: Text { is_reported(changes, id, before, after) } by {
    if before.quotes.row(id) is some(quote) {
      if quote.closed_with is none and quote.gauge == gauge {
        prove every later: Weather {
          if after.has_weather(gauge, later) { baseline.differs_by(changes, later) }
        }
      }
    }
  }
}

pub proof fn rejection_changes_nothing(
  before: State,
  after: State,
  gauge: Str,
  decision: Decision,
) {
  require adds_decision(before, after, gauge, decision), decision.verdict is :rejected
  claim comes_true([], before, after)
}

// Replaying a history with one more acceptance is making that repair on the record so far.
proof fn replay_goes_on(
  earlier: Record,
  later: Record,
  uploaded: Record,
  decisions: [Decision],
  last: Decision,
) {
  require history.is_replay(earlier, uploaded, decisions), history.is_in_effect_spec(last)
  claim if history.is_replay(later, uploaded, decisions + [last]) {
    history.is_replay(later, earlier, accepting([last.repair]))
  }
}

// The same for several acceptances.
proof fn replay_goes_through(
  earlier: Record,
  later: Record,
  uploaded: Record,
  decisions: [Decision],
  all: [Decision],
  repairs: [Repair],
) {
  require history.is_replay(earlier, uploaded, decisions), goes_on_with(decisions, all, repairs)
  claim if history.is_replay(later, uploaded, all) {
    history.is_replay(later, earlier, accepting(repairs))
  }

  replays_agree(earlier, later, uploaded, decisions, all, repairs)
}

proof fn replays_agree(
  earlier: Record,
  later: Record,
  uploaded: Record,
  decisions: [Decision],
  all: [Decision],
  repairs: [Repair],
) {
  require history.is_replay(earlier, uploaded, decisions), goes_on_with(decisions, all, repairs)
  claim history.span_after(uploaded, all) == history.span_after(earlier, accepting(repairs))
  claim every day: Int {
    history.reading_after(uploaded, all, day)
      == history.reading_after(earlier, accepting(repairs), day)
  }

  claim every at, _ in later.days {
    history.reading_after(uploaded, all, later.first + at)
      == history.reading_after(earlier, accepting(repairs), later.first + at)
  }

  if repairs.size > 0 {
    replays_agree(
      earlier,
      later,
      uploaded,
      decisions,
      all[..all.size - 1],
      repairs[..repairs.size - 1],
    )
  } else {
    prove every at, _ in later.days {
      history.reading_after(uploaded, decisions, later.first + at)
        == record.reading_on(earlier, later.first + at)
    } by {
      history.missing_outside_span(uploaded, decisions, later.first + at)
    }
  }
}

pub proof fn next_row_adds_decision(before: State, after: State, gauge: Str, decision: Decision) {
  spec count = before.decisions.count_in(:under(gauge))

  require count <= 1 << 50
  require before.has_decisions(gauge, count),
    identical(after, State { ..before, decisions: after.decisions })
  require after.decisions.differs_only_at(before.decisions, (gauge, count))
  require before.decisions.row((gauge, count)) is none,
    after.decisions.row((gauge, count)) == decision

  claim adds_decision(before, after, gauge, decision)

  prove after.decisions.count_in(:under(gauge)) == count + 1
  prove every other: Text {
    other == gauge or after.decisions_on(other) == before.decisions_on(other)
  } by {
    if other != gauge {
      state.same_rows_same_decisions(before, after, other, before.decisions.count_in(:under(other)))
    }
  }
}
