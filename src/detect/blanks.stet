// Finds zeros that were typed for days with no reading. Amounts are in tenths of a millimeter.
import ../record { Record, Tenths }
import ../repair { Repair }

// A shower can miss one farm, but this much rain on most of its neighbours seldom does.
const widespread_rain = 50

// Proposes one repair for each run of zeros that has lost some widespread rain. The run's other
// zeros stay, since making them missing could erase a real drought. So do those on the `waiting`
// days, for which another repair has to be decided first.
pub fn blanks_as_zero(
  own: Record,
  nearby: Record,
  spreads: [Repair],
  waiting: Set<Int>,
) -> List<Repair> {
  claim every proposal in result { proposal.is_within(own) }

  as_read = with_totals_on_monday(own, spreads)
  var found = List<Repair>(), next = own.first
  runs = as_read.days.chunks_by(reading => reading == some(0))
  for at, run in runs {
    invariant next == own.first + runs[..at].sum(each => each.size)
    invariant every proposal in found { proposal.is_within(own) }

    (first, end) = (next, next + run.size)
    next = end
    if run[0] != some(0) { continue }

    var was_blank = lost_days(own, as_read, nearby, first, end)
    for day in first..end {
      if was_blank[day - first] and waiting.has(day) { was_blank[day - first] = false }
    }

    found.push(repair_for_run(first, was_blank) else continue)
  }

  found
}

// One repair for a run of zeros, from its first blank to its last. It's none if there are no
// blanks.
fn repair_for_run(first: Int, was_blank: [Bool]) -> Repair? {
  start = try was_blank.find(true)
  last = try was_blank.find_last_where(is_blank => is_blank)
  Repair.restore_blanks(first + start, was_blank[start..=last])
}

// The record with each accepted weekend total as blank days, and all of its rain on Monday. Its
// shares were never read from the gauge, so they don't say when that was last emptied.
fn with_totals_on_monday(own: Record, spreads: [Repair]) -> Record {
  claim result.first == own.first and result.days.size == own.days.size

  var days = copy own.days
  for spread in spreads {
    (first, monday) = (spread.first - own.first, spread.end() - 1 - own.first)

    // A later shift may have moved rain in or out, and even left more than a reading can hold.
    total = Tenths.of(days[first..=monday].sum(share => Int(share else 0))) else continue
    days[first..monday].fill(none)

    // With no rain to gather, Monday is 0 already, unless a later repair has made it missing.
    if total > 0 { days[monday] = total }
  }

  Record { first: own.first, days }
}

// For each day of a run of zeros, whether it had widespread rain that shows up nowhere.
fn lost_days(own: Record, as_read: Record, nearby: Record, first: Int, end: Int) -> List<Bool> {
  claim result.size == end - first

  around = nearby.between(first, end)
  var was_lost = around.map(reading => reading is some(rain) and rain >= widespread_rain)
  if not was_lost.has(true) { return was_lost }

  read_late = later_surplus(as_read, nearby, end)
  var from_here_on = 0
  for at, reading in reverse around {
    rain = Int(reading else continue)
    from_here_on += rain

    // The rain wasn't lost if it was written one day early, or turns up in the next wet reading,
    // which then has to hold the rest of the run's too.
    written_early = surplus(own, nearby, first + at - 1)
    if written_early * 2 >= rain or read_late * 2 >= from_here_on { was_lost[at] = false }
  }

  was_lost
}

// How much more than its neighbours a gauge is known to have caught on a day.
fn surplus(own: Record, nearby: Record, day: Int) -> Int {
  if own.on(day) is some(rain) and nearby.on(day) is some(around) {
    Int(rain) - Int(around)
  } else {
    0
  }
}

// The same for its next wet reading from this day on, which may also hold the rain of the days
// before it.
fn later_surplus(as_read: Record, nearby: Record, first: Int) -> Int {
  var expected = 0
  for day in first..as_read.end() {
    expected += Int(nearby.on(day) else break)
    if as_read.on(day) is some(rain) and rain > 0 { return Int(rain) - expected }

    // No reading could hold more, so there's no need to search the rest of a long record.
    if Tenths.of(expected) is none { break }
  }

  0
}
