// The owner's decisions about one gauge. A repaired record isn't stored. It's the uploaded one with
// the accepted repairs made in turn, so there's no other way for a repair to take effect.
import ./record { Record }
import ./repair { Repair }
import ./sizing { Recommendation }

// How a repair alters one open quote's recommendation.
pub data Change { quote: Text, customer: Text, before: Recommendation, after: Recommendation }

pub type Verdict = accepted | rejected

// A decision is withdrawn when an upload changes the readings that it was about.
pub data Decision {
  repair: Repair,
  verdict: Verdict,
  by: Text,
  at: Moment,
  changes: List<Change> = [],
  is_withdrawn: Bool = false,
}

pub fn Decision.is_in_effect(self) -> Bool { @verdict is :accepted and not @is_withdrawn }

// Returns none if an accepted repair doesn't fit, which `State.rules` never lets be saved.
pub fn replay(take uploaded: Record, decisions: [Decision]) -> Record? {
  // A day that no accepted repair covers is as it was uploaded, so a missing one is still missing.
  claim if result is some(repaired) {
    every day: Int {
      record.reading_on(repaired, day) == record.reading_on(old uploaded, day)
        or is_repaired(decisions, day)
    }
  }

  var readings = uploaded
  for decision in decisions {
    if decision.is_in_effect() and not decision.repair.apply_to(edit readings) { return none }
  }

  readings
}

spec fn is_repaired(decisions: [Decision], day: Int) -> Bool {
  any decision in decisions {
    decision.verdict is :accepted
      and not decision.is_withdrawn
      and decision.repair.first <= day < decision.repair.first + decision.repair.after.size
  }
}

// Returns the positions of the decisions that an upload takes the ground from: those about a day
// that it changed, and accepted repairs that were made on top of one of those and no longer fit.
pub fn to_withdraw(
  decisions: [Decision],
  take uploaded: Record,
  changed_days: Set<Int>,
) -> List<Int> {
  var readings = uploaded, withdrawn = List<Int>()
  for at, decision in decisions {
    if decision.is_withdrawn { continue }
    stands = not decision.repair.days().any(day => changed_days.has(day))
      and (decision.verdict is :rejected or decision.repair.apply_to(edit readings))
    if not stands { withdrawn.push(at) }
  }

  withdrawn
}
