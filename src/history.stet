// The owner's decisions about one gauge. A repaired record isn't stored. It's the uploaded one with
// the accepted repairs made in turn, so there's no other way for a repair to take effect.
import ./record { Reading, Record }
import ./repair { Repair }
import ./sizing { Recommendation }

// How one open quote's recommendation is altered by a repair, or by accepting estimates or taking
// them back.
pub data Change { quote: Text, customer: Text, before: Recommendation, after: Recommendation }

pub spec fn lists_each_quote_once(changes: [Change]) -> Bool {
  every at, change in changes {
    every earlier in 0..at { changes[earlier].quote != change.quote }
  }
}

pub type Verdict = accepted | rejected

// A decision is withdrawn when an upload changes the readings that it was about.
pub data Decision {
  repair: Repair,
  verdict: Verdict,
  by: Text,
  at: Moment,
  changes: List<Change> = [],
  is_withdrawn: Bool = false,
}

pub fn Decision.is_in_effect(self) -> Bool { @verdict is :accepted and not @is_withdrawn }

// Claims use this in place of `is_in_effect`, so that a slip there can't change them too.
pub spec fn is_in_effect_spec(decision: Decision) -> Bool {
  decision.verdict is :accepted and not decision.is_withdrawn
}

// The owner has at some time rejected a weekend total on one of this repair's days.
pub spec fn meets_rejected_weekend(made: Repair, decisions: [Decision]) -> Bool {
  any day in made.first..made.first + made.before.size { is_in_rejected_weekend(day, decisions) }
}

spec fn is_in_rejected_weekend(day: Int, decisions: [Decision]) -> Bool {
  any decision in decisions {
    decision.verdict is :rejected
      and decision.repair.kind is :weekend_total
      and decision.repair.first <= day < decision.repair.first + decision.repair.before.size
  }
}

// A withdrawn rejection counts too, since any upload to its days withdraws it.
pub fn without_rejected_weekends(proposals: [Repair], decisions: [Decision]) -> List<Repair> {
  claim every kept in result {
    proposals.has(kept) and not meets_rejected_weekend(kept, decisions)
  }

  claim every made in proposals { result.has(made) or meets_rejected_weekend(made, decisions) }

  var rejected_days = Set<Int>()
  for at, decision in decisions {
    invariant every day: Int {
      rejected_days.has(day) == is_in_rejected_weekend(day, decisions[..at])
    }

    if decision.verdict is :rejected and decision.repair.kind is :weekend_total {
      rejected_days.extend(decision.repair.days())
    }
  }

  proposals.filter(proposal => not proposal.days().any(day => rejected_days.has(day)))
}

// Returns none if an accepted repair doesn't fit, which `State.rules` never lets be saved.
pub fn replay(take uploaded: Record, decisions: [Decision]) -> Record? {
  claim (result is not none) == all_fit(old uploaded, decisions)
  claim if result is some(repaired) { is_replay(repaired, old uploaded, decisions) }

  // A day that no accepted repair covers is as it was uploaded, so a missing one is still missing.
  claim if result is some(repaired) {
    every day: Int {
      record.reading_on(repaired, day) == record.reading_on(old uploaded, day)
        or is_repaired(decisions, day)
    }
  }

  // However the repairs overlap, the record has as much rain as was uploaded.
  claim if result is some(repaired) {
    record.total_rain(repaired) == record.total_rain(old uploaded)
  }

  var readings = uploaded
  for at, decision in decisions {
    invariant all_fit(old uploaded, decisions[..at])
    invariant is_replay(readings, old uploaded, decisions[..at])

    // Each repair keeps the total, so all of them do.
    invariant record.total_rain(readings) == record.total_rain(old uploaded)

    if decision.is_in_effect() and not decision.repair.apply_to(edit readings) { return none }
  }

  readings
}

pub spec fn is_replay(repaired: Record, uploaded: Record, decisions: [Decision]) -> Bool {
  repaired.first == span_after(uploaded, decisions).first
    and repaired.first + repaired.days.size == span_after(uploaded, decisions).end
    and every at, reading in repaired.days {
      reading == reading_after(uploaded, decisions, repaired.first + at)
    }
    and every day: Int {
      record.reading_on(repaired, day) == reading_after(uploaded, decisions, day)
    }
}

// Only one record meets that.
pub proof fn one_replay(a: Record, b: Record, uploaded: Record, decisions: [Decision]) {
  about is_replay(a, uploaded, decisions), is_replay(b, uploaded, decisions)
  claim if is_replay(a, uploaded, decisions) and is_replay(b, uploaded, decisions) { a == b }
}

// A day has the reading from the last accepted repair that covers it, or else the uploaded one.
pub spec fn reading_after(uploaded: Record, decisions: [Decision], day: Int) -> Reading {
  last = decisions.last() else return record.reading_on(uploaded, day)
  if is_in_effect_spec(last)
      and last.repair.first <= day < last.repair.first + last.repair.after.size {
    last.repair.after[day - last.repair.first]
  } else {
    reading_after(uploaded, decisions[..decisions.size - 1], day)
  }
}

// No repair that's proposed now alters a record's span. But a shift that an older version accepted
// can reach past either end, and so makes it longer.
pub spec fn span_after(uploaded: Record, decisions: [Decision]) -> record.Span {
  last = decisions.last() else return record.span_of(uploaded)
  earlier = span_after(uploaded, decisions[..decisions.size - 1])
  if is_in_effect_spec(last) {
    earlier.widened(last.repair.first, last.repair.after.size)
  } else {
    earlier
  }
}

pub proof fn missing_outside_span(uploaded: Record, decisions: [Decision], day: Int) {
  spec span = span_after(uploaded, decisions)
  claim span.first <= day < span.end or reading_after(uploaded, decisions, day) is none

  if decisions.size > 0 {
    missing_outside_span(uploaded, decisions[..decisions.size - 1], day)
  }
}

// Each accepted repair finds the readings that it was made for, once those before it are made.
pub spec fn all_fit(uploaded: Record, decisions: [Decision]) -> Bool {
  every at, decision in decisions {
    not is_in_effect_spec(decision) or fits_after(decision.repair, uploaded, decisions[..at])
  }
}

pub spec fn fits_after(made: Repair, uploaded: Record, earlier: [Decision]) -> Bool {
  every at, reading in made.before { reading_after(uploaded, earlier, made.first + at) == reading }
}

spec fn is_repaired(decisions: [Decision], day: Int) -> Bool {
  any decision in decisions {
    decision.verdict is :accepted
      and not decision.is_withdrawn
      and decision.repair.first <= day < decision.repair.first + decision.repair.after.size
  }
}

// Returns the positions of the decisions that an upload takes the ground from: those about a day
// that it changed, and accepted repairs that were made on top of one of those and no longer fit.
pub fn to_withdraw(
  decisions: [Decision],
  take uploaded: Record,
  changed_days: Set<Int>,
) -> List<Int> {
  claim every at in result { 0 <= at < decisions.size }
  claim every at, decision in decisions {
    result.has(at)
      == loses_ground(decision, old uploaded, withdrawing(decisions[..at], result), changed_days)
  }

  // What's left can be replayed, so an upload never leaves a gauge without a record.
  claim all_fit(old uploaded, withdrawing(decisions, result))

  var readings = uploaded, withdrawn = List<Int>()
  for at, decision in decisions {
    spec earlier = withdrawing(decisions[..at], withdrawn)

    invariant every each in withdrawn { 0 <= each < at }
    invariant every each in 0..at {
      withdrawn.has(each)
        == loses_ground(decisions[each], old uploaded, earlier[..each], changed_days)
    }

    invariant all_fit(old uploaded, earlier)
    invariant every day: Int {
      record.reading_on(readings, day) == reading_after(old uploaded, earlier, day)
    }

    if decision.is_withdrawn { continue }
    stands = not decision.repair.days().any(day => changed_days.has(day))
      and (decision.verdict is :rejected or decision.repair.apply_to(edit readings))
    prove stands == not loses_ground(decision, old uploaded, earlier, changed_days)
    if not stands { withdrawn.push(at) }
    prove withdrawing(decisions[..at], withdrawn) == earlier
  }

  withdrawn
}

pub spec fn loses_ground(
  decision: Decision,
  uploaded: Record,
  earlier: [Decision],
  changed_days: Set<Int>,
) -> Bool {
  made = decision.repair
  is_changed = any day in made.first..made.first + made.before.size { changed_days.has(day) }
  not decision.is_withdrawn
    and (is_changed or is_in_effect_spec(decision) and not fits_after(made, uploaded, earlier))
}

// The decisions, once those at these positions are withdrawn.
pub spec fn withdrawing(decisions: [Decision], positions: [Int]) -> [Decision] {
  claim result.size == decisions.size
  claim every at, decision in decisions {
    result[at] == Decision { ..decision, is_withdrawn: decision.is_withdrawn or positions.has(at) }
  }

  last = decisions.last() else return []
  at = decisions.size - 1
  withdrawing(decisions[..at], positions)
    + [Decision { ..last, is_withdrawn: last.is_withdrawn or positions.has(at) }]
}
