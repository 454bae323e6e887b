// Estimates a gauge's missing days from its neighbours. These are guesses, which is why the owner
// decides. Amounts are in tenths of a millimeter.
import ./estimate { Gap }
import ./record { Reading, Record, Tenths }
import ./repair { Repair }

const days_needed = 180
const nearby_rain_needed = 2_000

// Too little rain only costs a larger tank, where too much leaves a household without water.
const percent_kept = 80

// Returns the gaps that have an estimate, in the order of their dates, or none if there's too
// little overlap to go by. `nearby` is the neighbours' consensus.
pub fn for_gaps(own: Record, nearby: Record, proposals: [Repair]) -> List<Gap>? {
  // Each is a whole gap, so its estimates are in use as soon as they're accepted.
  claim if result is some(offered) {
    every gap in offered { estimate.is_as_it_was(gap, own) }
  }

  overlap = Overlap(own, nearby)
  if overlap.days < days_needed or overlap.nearby_rain < nearby_rain_needed { return none }

  in_question = Set.of(proposals.flat_map(proposal => proposal.days()))
  var gaps = List<Gap>(), first = own.first
  while first < own.end() {
    invariant first == own.first
      or first > own.first + own.days.size
      or record.reading_on(own, first - 1) is not none

    var end = first, is_in_question = false
    while end < own.end() and own.on(end) is none {
      invariant every day in first..end { record.reading_on(own, day) is none }

      if in_question.has(end) { is_in_question = true }
      end += 1
    }

    if end > first and not is_in_question {
      gap = overlap.estimate_gap(own, nearby, first, end)
      if gap.amounts.any(amount => amount is not none) { gaps.push(gap) }
    }

    first = end + 1
  }

  gaps
}

// The days on which a gauge can be compared with its neighbours, and what each had on them.
data Overlap { days: Int = 0, own_rain: Int = 0, nearby_rain: Int = 0 }

fn Overlap.new(own: Record, nearby: Record) -> Overlap {
  var overlap = Overlap {}
  for day in own.first..own.end() {
    // A reading after a missing day may hold that day's rain too.
    if own.on(day - 1) is none { continue }
    if own.on(day) is some(rain) and nearby.on(day) is some(around) {
      overlap.days += 1
      overlap.own_rain += Int(rain)
      overlap.nearby_rain += Int(around)
    }
  }

  overlap
}

fn Overlap.estimate_day(self, around: Reading) -> Reading {
  scaled = Int(try around) * @own_rain * percent_kept / (@nearby_rain * 100)
  Tenths(min(scaled, record.largest_reading))
}

fn Overlap.estimate_gap(self, own: Record, nearby: Record, first: Int, end: Int) -> Gap {
  claim result.first == first and result.amounts.size == end - first
  claim result.next_reading == record.reading_on(own, end)

  amounts = nearby.between(first, end).map(around => @estimate_day(around))

  // A gauge that wasn't emptied holds the gap's rain in its next reading.
  next_reading = own.on(end)
  held = max(Int(next_reading else 0) - Int(@estimate_day(nearby.on(end)) else 0), 0)
  Gap { first, amounts: taking_off(amounts, held), next_reading }
}

// Takes this much rain off the estimates, from the latest day back.
fn taking_off(amounts: [Reading], held: Int) -> List<Reading> {
  require held >= 0

  // The same rain is never counted both in the gap and in the reading after it.
  claim total(result) == max(total(amounts) - held, 0)
  claim result.size == amounts.size
  claim every at, amount in amounts {
    (result[at] is none) == (amount is none) and (result[at] else 0) <= (amount else 0)
  }

  var lowered = copy amounts, left = held
  for at, amount in reverse amounts {
    invariant left == max(held - total(amounts[at..]), 0)
    invariant total(lowered) == total(amounts) - (held - left)

    rain = Int(amount else continue)
    taken = min(rain, left)
    lowered[at] = Tenths(rain - taken)
    left -= taken
  }

  lowered
}

spec fn total(amounts: [Reading]) -> Int { amounts.sum(amount => Int(amount else 0)) }
