// Why a preview comes true once its repairs or its estimates are accepted.
part of preview

// This serves for one repair, and for any number that are accepted together.
pub proof fn repairs_come_true(
  before: State,
  after: State,
  gauge: Str,
  added: [Decision],
  repairs: [Repair],
  changes: [Change],
  baseline: Baseline,
  readings: Record,
) {
  require adds_decisions(before, after, gauge, added), accepts_each(added, repairs)
  require before.is_repaired_as(gauge, readings), baseline.is_of(before, gauge, readings)
  require baseline.foresees_repairs(changes, repairs)
  claim comes_true(changes, before, after)

  prove every id: Text { is_reported(changes, id, before, after) } by {
    if before.quotes.row(id) is some(quote) {
      if quote.closed_with is none and quote.gauge == gauge {
        prove every later: Weather {
          if after.has_weather(gauge, later) { baseline.differs_by(changes, later) }
        } by {
          replay_goes_on(
            readings,
            later.readings,
            before.upload_of(gauge),
            before.decisions_on(gauge),
            added,
            repairs,
          )
        }
      }
    }
  }
}

pub proof fn estimates_come_true(
  before: State,
  after: State,
  gauge: Str,
  changes: [Change],
  baseline: Baseline,
  readings: Record,
) {
  require sets_estimates(before, after, gauge)
  require before.is_repaired_as(gauge, readings), baseline.is_of(before, gauge, readings)
  require baseline.foresees_estimates(changes, after.gaps_of(gauge))
  claim comes_true(changes, before, after)

  prove every other: Text { after.decisions_on(other) == before.decisions_on(other) } by {
    state.same_rows_same_decisions(before, after, other, before.decisions.count_in(:under(other)))
  }

  prove every id: Text { is_reported(changes, id, before, after) } by {
    if before.quotes.row(id) is some(quote) {
      if quote.closed_with is none and quote.gauge == gauge {
        prove every later: Weather {
          if after.has_weather(gauge, later) { baseline.differs_by(changes, later) }
        }
      }
    }
  }
}

pub proof fn rejection_changes_nothing(
  before: State,
  after: State,
  gauge: Str,
  decision: Decision,
) {
  require adds_decisions(before, after, gauge, [decision]), decision.verdict is :rejected
  claim comes_true([], before, after)
}

// Replaying a history with more acceptances is making those repairs on the record so far.
proof fn replay_goes_on(
  earlier: Record,
  later: Record,
  uploaded: Record,
  decisions: [Decision],
  added: [Decision],
  repairs: [Repair],
) {
  require history.is_replay(earlier, uploaded, decisions), accepts_each(added, repairs)
  claim if history.is_replay(later, uploaded, decisions + added) {
    history.is_replay(later, earlier, accepting(repairs))
  }

  replays_agree(earlier, later, uploaded, decisions, added, repairs)
}

proof fn replays_agree(
  earlier: Record,
  later: Record,
  uploaded: Record,
  decisions: [Decision],
  added: [Decision],
  repairs: [Repair],
) {
  require history.is_replay(earlier, uploaded, decisions), accepts_each(added, repairs)
  claim history.span_after(uploaded, decisions + added)
    == history.span_after(earlier, accepting(repairs))
  claim every day: Int {
    history.reading_after(uploaded, decisions + added, day)
      == history.reading_after(earlier, accepting(repairs), day)
  }

  claim every at, _ in later.days {
    history.reading_after(uploaded, decisions + added, later.first + at)
      == history.reading_after(earlier, accepting(repairs), later.first + at)
  }

  if repairs.size > 0 {
    replays_agree(
      earlier,
      later,
      uploaded,
      decisions,
      added[..added.size - 1],
      repairs[..repairs.size - 1],
    )
  } else {
    prove every at, _ in later.days {
      history.reading_after(uploaded, decisions, later.first + at)
        == record.reading_on(earlier, later.first + at)
    } by {
      history.missing_outside_span(uploaded, decisions, later.first + at)
    }
  }
}

pub proof fn next_row_adds_decision(before: State, after: State, gauge: Str, decision: Decision) {
  spec count = before.decisions.count_in(:under(gauge))

  require count <= 1 << 50
  require before.has_decisions(gauge, count),
    identical(after, State { ..before, decisions: after.decisions })
  require after.decisions.differs_only_at(before.decisions, (gauge, count))
  require before.decisions.row((gauge, count)) is none,
    after.decisions.row((gauge, count)) == decision

  claim adds_decisions(before, after, gauge, [decision])

  prove after.decisions.count_in(:under(gauge)) == count + 1
  prove every other: Text {
    other == gauge or after.decisions_on(other) == before.decisions_on(other)
  } by {
    if other != gauge {
      state.same_rows_same_decisions(before, after, other, before.decisions.count_in(:under(other)))
    }
  }
}
