// Compares a gauge with its neighbours, and proposes repairs. These are judgments about weather, so
// they can be wrong, which is why the owner decides. detect/ has a file to find each kind.
import ./detect/blanks
import ./detect/shifts
import ./detect/weekends
import ./history { Decision }
import ./record { Record }
import ./repair { Kind, Repair }

// Returns repairs in the order of their dates. They never share a day, so any of them can be made
// with or without the others. `own` has the accepted repairs made, and `nearby` is the neighbours'
// consensus.
pub fn propose(own: Record, nearby: Record, decisions: [Decision]) -> List<Repair> {
  // A repair that reached past the record would be in the way of the farmer's next file.
  claim every proposal in result { proposal.is_within(own) }

  decided = Decided(decisions)

  // Each fault can look like the next, so shifts get the first pick of days, and blanks the last.
  var chosen = Chosen {}
  chosen.add(shifts.shifted_stretches(own, nearby), decided)
  waiting = days_shifted_with_spreads(chosen.repairs, decided.spreads)
  chosen.add(weekends.weekend_totals(own, nearby), decided)
  chosen.add(blanks.blanks_as_zero(own, nearby, decided.spreads, waiting), decided)

  var proposed = take chosen.repairs
  proposed.sort_by_int(each => each.first)
  proposed
}

// From the decisions that haven't been withdrawn: the days that have one for each kind of repair,
// and the weekend totals that were accepted.
data Decided { days: Set<(Kind, Int)>, spreads: List<Repair> }

fn Decided.new(decisions: [Decision]) -> Decided {
  var days = Set<(Kind, Int)>(), spreads = List<Repair>()
  for decision in decisions {
    if decision.is_withdrawn { continue }
    earlier = decision.repair
    for day in earlier.first..earlier.end() { days.add((earlier.kind, day)) }
    if decision.verdict is :accepted and earlier.kind is :weekend_total { spreads.push(earlier) }
  }

  Decided { days, spreads }
}

// The repairs that are proposed so far, and the days that they take.
data Chosen { repairs: List<Repair> = [], days: Set<Int> = Set() }

// Adds each candidate in turn, unless it's been decided or one of its days is taken.
fn Chosen.add(edit self, candidates: [Repair], decided: Decided) {
  claim every kept in @repairs { (old @repairs).has(kept) or candidates.has(kept) }

  for candidate in candidates {
    days = candidate.days()
    if days.all(day => decided.days.has((candidate.kind, day))) { continue }
    if days.any(day => @days.has(day)) { continue }
    @days.extend(days)
    @repairs.push(candidate)
  }
}

// A spread can bring up a shift, and with it a new blank on one of the shift's days. That blank
// waits for the shift, but mustn't hold back the rest of its run, which was proposed before.
fn days_shifted_with_spreads(shifted: [Repair], spreads: [Repair]) -> Set<Int> {
  spread_days = Set.of(spreads.flat_map(spread => spread.days()))
  var found = Set<Int>()
  for shift in shifted {
    days = shift.days()
    if days.any(day => spread_days.has(day)) { found.extend(days) }
  }

  found
}
