// Compares a gauge with its neighbours, and proposes repairs. These are judgments about weather, so
// they can be wrong, which is why the owner decides.
import ./detect/blanks
import ./detect/shifts
import ./detect/weekends
import ./history { Decision }
import ./record { Record }
import ./repair { Kind, Repair }

// Returns repairs in the order of their dates. They never share a day, so any of them can be made
// with or without the others. `own` has the accepted repairs made, and `nearby` is the neighbours'
// consensus.
pub fn propose(own: Record, nearby: Record, decisions: [Decision]) -> List<Repair> {
  // A repair that reached past the record would be in the way of the farmer's next file.
  claim every proposal in result { proposal.is_within(own) }

  var settled = Set<(Kind, Int)>(), spreads = List<Repair>()
  for decision in decisions {
    if decision.is_withdrawn { continue }
    earlier = decision.repair
    for day in earlier.first..earlier.end() { settled.add((earlier.kind, day)) }
    if decision.verdict is :accepted and earlier.kind is :weekend_total { spreads.push(earlier) }
  }

  spread_days = Set.of(spreads.flat_map(spread => spread.days()))
  var proposed = List<Repair>(), taken = Set<Int>(), shifted_with_spreads = Set<Int>()

  // Where two explain the same day, the first wins, since each fault can look like the next.
  candidates = shifts.shifted_stretches(own, nearby)
    + weekends.weekend_totals(own, nearby)
    + blanks.blanks_as_zero(own, nearby, spreads)
  for found in candidates {
    // A spread can bring up a shift, and with it a new blank on one of the shift's days. That blank
    // waits for the shift, but mustn't hold back the rest of its run, which was proposed before.
    candidate = blanks.without_blanks_on(found, shifted_with_spreads) else continue
    days = candidate.days()
    if days.all(day => settled.has((candidate.kind, day))) or days.any(day => taken.has(day)) {
      continue
    }

    is_shift = candidate.kind is :dated_a_day_late | :dated_a_day_early
    if is_shift and days.any(day => spread_days.has(day)) { shifted_with_spreads.extend(days) }
    taken.extend(days)
    proposed.push(candidate)
  }

  proposed.sort_by_int(each => each.first)
  proposed
}
