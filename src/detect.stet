// Compares a gauge with its neighbours, and proposes repairs. These are judgments about weather, so
// they can be wrong, which is why the owner decides. Amounts are in tenths of a millimeter.
import ./record { Record }
import ./repair { Kind, Repair }

// Returns repairs in the order of their dates. They never share a day, so any of them can be made
// with or without the others. `nearby` is the neighbours' consensus.
pub fn propose(own: Record, nearby: Record, decided: [Repair]) -> List<Repair> {
  var settled = Set<(Kind, Int)>()
  for earlier in decided {
    for day in earlier.first..earlier.end() { settled.add((earlier.kind, day)) }
  }

  var proposed = List<Repair>(), taken = Set<Int>()
  for candidate in blanks_as_zero(own, nearby) {
    days = List.filled_by(candidate.before.size, at => candidate.first + at)
    if days.all(day => settled.has((candidate.kind, day))) or days.any(day => taken.has(day)) {
      continue
    }

    taken.extend(days)
    proposed.push(candidate)
  }

  proposed.sort_by_int(each => each.first)
  proposed
}

// A shower can miss one farm, but this much rain on most of its neighbours seldom does.
const widespread_rain = 50

// Proposes one repair for each run of zeros that had widespread rain in it. The run's other zeros
// stay, since making them missing could erase a real drought.
fn blanks_as_zero(own: Record, nearby: Record) -> List<Repair> {
  var found = List<Repair>(), next = own.first
  for run in own.days.chunks_by(reading => reading == some(0)) {
    (first, end) = (next, next + run.size)
    next = end
    if run[0] != some(0) { continue }

    around = nearby.between(first, end)
    was_wet = around.map(reading => reading is some(rain) and rain >= widespread_rain)
    first_wet = was_wet.find(true) else continue
    last_wet = was_wet.find_last_where(is_wet => is_wet) else continue

    // If the rain turns up on the next day or the one before, it was read, but under the wrong
    // date.
    unseen = around.filter_map(reading => reading).sum(rain => Int(rain))
    if max(surplus(own, nearby, first - 1), surplus(own, nearby, end)) * 2 >= unseen { continue }
    found.push(Repair.restore_blanks(first + first_wet, was_wet[first_wet..=last_wet]))
  }

  found
}

// How much more than its neighbours a gauge is known to have caught on a day.
fn surplus(own: Record, nearby: Record, day: Int) -> Int {
  if own.on(day) is some(rain) and nearby.on(day) is some(around) {
    Int(rain) - Int(around)
  } else {
    0
  }
}
