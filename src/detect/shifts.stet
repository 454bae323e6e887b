// Finds stretches of a record that match the neighbours much better one day over.
import ../record { Record, Tenths }
import ../repair { Repair }

// Which way the readings would have to move.
table Direction | step: Int {
  earlier       | -1
  later         | 1
}

// Rain on every second day fits a move either way, so the stretches that gain the most come first.
pub fn shifted_stretches(own: Record, nearby: Record) -> List<Repair> {
  claim every proposal in result { proposal.is_within(own) }

  var found = List<(Int, Repair)>()
  gains_each_way = Direction.all.map(direction => gains_from(own, nearby, direction))
  for direction in Direction.all {
    invariant every each in found { each.1.is_within(own) }

    gains = gains_each_way[Int(direction)]
    for (run_start, run_end) in gaining_runs(gains) {
      (start, end) = movable_part(own, run_start, run_end, direction) else continue
      gain = gains[start..end].sum()

      // If the better move is blocked, that doesn't make this one right.
      if gains_each_way.any(other => other[start..end].sum() > gain) { continue }
      shift = shift_of(own, nearby, own.first + start, own.first + end, direction) else continue
      found.push((gain, shift))
    }
  }

  found.sort_by_int(((gain, _)) => -gain)
  found.map(((_, shift)) => shift)
}

// For each of the gauge's days, how much better its reading would fit if it were moved.
fn gains_from(own: Record, nearby: Record, direction: Direction) -> List<Int> {
  List.filled_by(own.days.size, at => {
    errors = errors_on(own, nearby, own.first + at, direction) else return 0
    errors.as_dated - errors.if_moved
  })
}

// How far a reading is from the neighbours' on its own day, and on the day that it would move to.
data Errors { as_dated: Int, if_moved: Int }

// Returns none unless all three readings are there. A missing day is no evidence either way.
fn errors_on(own: Record, nearby: Record, day: Int, direction: Direction) -> Errors? {
  rain = wetness(try own.on(day))
  Errors {
    as_dated: (rain - wetness(try nearby.on(day))).abs(),
    if_moved: (rain - wetness(try nearby.on(day + direction.step))).abs(),
  }
}

// A square root keeps one downpour from outweighing many ordinary days: 1 mm is 10, and 100 mm
// is 100.
fn wetness(rain: Tenths) -> Int { (Int(rain) * 10).isqrt() }

// A stretch ends once this much evidence has gone against it, which is about two days of 10 mm that
// are dated rightly.
const tolerated_loss = 100

// Returns the start and end of each run of days that gains from moving, from its first gain to its
// peak.
fn gaining_runs(gains: [Int]) -> List<(Int, Int)> {
  var runs = List<(Int, Int)>(), at = 0
  while at < gains.size {
    var total = 0, peak = 0, end = at + 1
    for next in at..gains.size {
      // Each day costs a little, so that a stray shower can't drag the end across a dry spell.
      total += gains[next] - 1
      if total > peak {
        peak = total
        end = next + 1
      }

      if total <= 0 or total < peak - tolerated_loss { break }
    }

    if peak > 0 { runs.push((at, end)) }
    at = end
  }

  runs
}

// A run's readings move into a day beside it. If that has rain of its own, or is outside the
// record, the run is cut back until the day beside it is free.
fn movable_part(own: Record, start: Int, end: Int, direction: Direction) -> (Int, Int)? {
  claim if result is some((first, last)) {
    if direction is :earlier { first > 0 } else { last < own.days.size }
  }

  is_free = List.filled_by(end - start, at => {
    own.days.get(start + at + direction.step) is some(target) and repair.holds_no_rain(target)
  })

  match direction {
    :earlier => (start + try is_free.find(true), end)
    :later => (start, start + 1 + try is_free.find_last_where(free => free))
  }
}

const clear_days_needed = 4

// Moves the readings from `first` up to `end`, if they're evidence enough by themselves.
fn shift_of(own: Record, nearby: Record, first: Int, end: Int, direction: Direction) -> Repair? {
  claim if result is some(shift) {
    shift.first == min(first, first + direction.step) and shift.before.size == end + 1 - first
  }

  var as_dated = 0, if_moved = 0, clear_days = 0
  for day in first..end {
    errors = errors_on(own, nearby, day, direction) else continue
    as_dated += errors.as_dated
    if_moved += errors.if_moved

    // Sunday's rain on a Monday looks a day late, but is more often a weekend total.
    may_be_total = direction is :earlier and record.is_monday(day)
    is_wet = own.on(day) is some(rain) and rain >= 20
    if is_wet and errors.if_moved * 2 < errors.as_dated and not may_be_total { clear_days += 1 }
  }

  if clear_days < clear_days_needed or if_moved * 2 > as_dated { return none }

  match direction {
    :earlier => Repair.move_earlier(first - 1, own.between(first - 1, end))
    :later => Repair.move_later(first, own.between(first, end + 1))
  }
}
