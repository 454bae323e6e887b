// Compares a gauge with its neighbours, and proposes repairs. These are judgments about weather, so
// they can be wrong, which is why the owner decides. Amounts are in tenths of a millimeter.
import ./history { Decision }
import ./record { Record, Tenths }
import ./repair { Kind, Repair }
import ./shifts

// Returns repairs in the order of their dates. They never share a day, so any of them can be made
// with or without the others. `own` has the accepted repairs made, and `nearby` is the neighbours'
// consensus.
pub fn propose(own: Record, nearby: Record, decisions: [Decision]) -> List<Repair> {
  // A repair that reached past the record would be in the way of the farmer's next file.
  claim every proposal in result { proposal.is_within(own) }

  var settled = Set<(Kind, Int)>(), spreads = List<Repair>()
  for decision in decisions {
    if decision.is_withdrawn { continue }
    earlier = decision.repair
    for day in earlier.first..earlier.end() { settled.add((earlier.kind, day)) }
    if decision.verdict is :accepted and earlier.kind is :weekend_total { spreads.push(earlier) }
  }

  spread_days = Set.of(spreads.flat_map(spread => spread.days()))
  var proposed = List<Repair>(), taken = Set<Int>(), shifted_with_spreads = Set<Int>()

  // Where two explain the same day, the first wins, since each fault can look like the next.
  candidates = shifts.shifted_stretches(own, nearby)
    + weekend_totals(own, nearby)
    + blanks_as_zero(own, nearby, spreads)
  for found in candidates {
    // A spread can bring up a shift, and with it a new blank on one of the shift's days. That blank
    // waits for the shift, but mustn't hold back the rest of its run, which was proposed before.
    candidate = without_blanks_on(found, shifted_with_spreads) else continue
    days = candidate.days()
    if days.all(day => settled.has((candidate.kind, day))) or days.any(day => taken.has(day)) {
      continue
    }

    is_shift = candidate.kind is :dated_a_day_late | :dated_a_day_early
    if is_shift and days.any(day => spread_days.has(day)) { shifted_with_spreads.extend(days) }
    taken.extend(days)
    proposed.push(candidate)
  }

  proposed.sort_by_int(each => each.first)
  proposed
}

fn weekend_totals(own: Record, nearby: Record) -> List<Repair> {
  claim every proposal in result { proposal.is_within(own) }

  var found = List<Repair>()
  for day in own.first..own.end() {
    if record.is_monday(day) and weekend_total(own, nearby, day) is some(spread) {
      found.push(spread)
    }
  }

  found
}

// With less than this at the neighbours, a weekend counts as nearly dry.
const wet_weekend = 20

fn weekend_total(own: Record, nearby: Record, monday: Int) -> Repair? {
  total = try own.on(monday)
  first = try first_unread_day(own, monday)
  around = nearby.between(first, monday + 1)
  if around.has(none) { return none }

  var weights: List<Tenths> = around.filter_map(reading => reading)
  expected = weights.sum(rain => Int(rain))
  on_monday = Int(weights[weights.size - 1])
  on_weekend = expected - on_monday
  if not is_roughly(Int(total), expected) { return none }

  // After a wet weekend, Monday has to look more like the neighbours' total than like their Monday,
  // or else be too much for one day's rain, as a drier farm's total can be. After a dry one, zeros
  // are right as they are, but blanks can be filled.
  is_called_for = if on_weekend >= wet_weekend {
    Int(total) * 2 > expected * 2 - on_weekend or is_far_above(Int(total), on_monday)
  } else {
    own.on(first) is none
  }

  if not is_called_for { return none }

  // If the neighbours had nothing at all, the rain stays on the day that it was read.
  if expected == 0 { weights[weights.size - 1] = 1 }
  Repair.spread(first, own.between(first, monday), total, weights)
}

// Returns Saturday or Sunday, if the days from then until Monday are all blank or all zero. The day
// before them needs a reading, or nobody knows when the gauge was last emptied.
fn first_unread_day(own: Record, monday: Int) -> Int? {
  (friday, saturday, sunday) = (own.on(monday - 3), own.on(monday - 2), own.on(monday - 1))
  if not repair.holds_no_rain(sunday) { return none }
  if saturday == sunday and friday is not none { return monday - 2 }
  if saturday is not none { monday - 1 } else { none }
}

// Hill and valley gauges can differ by a factor of three, give or take a millimeter.
fn is_far_above(a: Int, b: Int) -> Bool { a > b * 3 + 10 }

fn is_roughly(a: Int, b: Int) -> Bool { not is_far_above(a, b) and not is_far_above(b, a) }

// A shower can miss one farm, but this much rain on most of its neighbours seldom does.
const widespread_rain = 50

// Proposes one repair for each run of zeros that has lost some widespread rain. The run's other
// zeros stay, since making them missing could erase a real drought.
fn blanks_as_zero(own: Record, nearby: Record, spreads: [Repair]) -> List<Repair> {
  claim every proposal in result { proposal.is_within(own) }

  as_read = with_totals_on_monday(own, spreads)
  var found = List<Repair>(), next = own.first
  runs = as_read.days.chunks_by(reading => reading == some(0))
  for at, run in runs {
    invariant next == own.first + runs[..at].sum(each => each.size)
    invariant every proposal in found { proposal.is_within(own) }

    (first, end) = (next, next + run.size)
    next = end
    if run[0] != some(0) { continue }

    found.push(first_to_last(first, lost_days(own, as_read, nearby, first, end)) else continue)
  }

  found
}

// One repair for the blanks among these zeros, if there are any.
fn first_to_last(first: Int, was_blank: [Bool]) -> Repair? {
  start = try was_blank.find(true)
  last = try was_blank.find_last_where(is_blank => is_blank)
  Repair.restore_blanks(first + start, was_blank[start..=last])
}

// Returns none if that leaves no blanks. A repair of another kind stays as it is.
fn without_blanks_on(found: Repair, days: Set<Int>) -> Repair? {
  if found.kind is not :blanks_as_zero { return found }
  first_to_last(found.first, List.filled_by(found.after.size, at => {
    found.after[at] is none and not days.has(found.first + at)
  }))
}

// The record with each accepted weekend total as blank days, and all of its rain on Monday. Its
// shares were never read from the gauge, so they don't say when that was last emptied.
fn with_totals_on_monday(own: Record, spreads: [Repair]) -> Record {
  claim result.first == own.first and result.days.size == own.days.size

  var days = copy own.days
  for spread in spreads {
    (first, monday) = (spread.first - own.first, spread.end() - 1 - own.first)

    // A later shift may have moved rain in or out, and even left more than a reading can hold.
    total = Tenths.of(days[first..=monday].sum(share => Int(share else 0))) else continue
    days[first..monday].fill(none)

    // With no rain to gather, Monday is 0 already, unless a later repair has made it missing.
    if total > 0 { days[monday] = total }
  }

  Record { first: own.first, days }
}

// For each day of a run of zeros, whether it had widespread rain that shows up nowhere.
fn lost_days(own: Record, as_read: Record, nearby: Record, first: Int, end: Int) -> List<Bool> {
  claim result.size == end - first

  around = nearby.between(first, end)
  var was_lost = around.map(reading => reading is some(rain) and rain >= widespread_rain)
  if not was_lost.has(true) { return was_lost }

  read_late = later_surplus(as_read, nearby, end)
  var from_here_on = 0
  for at, reading in reverse around {
    rain = Int(reading else continue)
    from_here_on += rain

    // The rain wasn't lost if it was written one day early, or turns up in the next wet reading,
    // which then has to hold the rest of the run's too.
    written_early = surplus(own, nearby, first + at - 1)
    if written_early * 2 >= rain or read_late * 2 >= from_here_on { was_lost[at] = false }
  }

  was_lost
}

// How much more than its neighbours a gauge is known to have caught on a day.
fn surplus(own: Record, nearby: Record, day: Int) -> Int {
  if own.on(day) is some(rain) and nearby.on(day) is some(around) {
    Int(rain) - Int(around)
  } else {
    0
  }
}

// The same for its next wet reading from this day on, which may also hold the rain of the days
// before it.
fn later_surplus(own: Record, nearby: Record, first: Int) -> Int {
  var expected = 0
  for day in first..own.end() {
    expected += Int(nearby.on(day) else break)
    if own.on(day) is some(rain) and rain > 0 { return Int(rain) - expected }

    // No reading could hold more, so there's no need to search the rest of a long record.
    if Tenths.of(expected) is none { break }
  }

  0
}
