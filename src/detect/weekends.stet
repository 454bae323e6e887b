// Finds Mondays that hold the rain of an unread weekend. Amounts are in tenths of a millimeter.
import ../record { Record, Tenths }
import ../repair { Repair }

pub fn weekend_totals(own: Record, nearby: Record) -> List<Repair> {
  claim every proposal in result { proposal.is_within(own) }

  var found = List<Repair>()
  for day in own.first..own.end() {
    if record.is_monday(day) and weekend_total(own, nearby, day) is some(spread) {
      found.push(spread)
    }
  }

  found
}

// With less than this at the neighbours, a weekend counts as nearly dry.
const wet_weekend = 20

fn weekend_total(own: Record, nearby: Record, monday: Int) -> Repair? {
  total = try own.on(monday)
  first = try first_unread_day(own, monday)
  around = nearby.between(first, monday + 1)
  if around.has(none) { return none }

  var weights: List<Tenths> = around.filter_map(reading => reading)
  expected = weights.sum(rain => Int(rain))
  on_monday = Int(weights[weights.size - 1])
  on_weekend = expected - on_monday
  if not is_roughly(Int(total), expected) { return none }

  // After a wet weekend, Monday has to look more like the neighbours' total than like their Monday,
  // or else be too much for one day's rain, as a drier farm's total can be. After a dry one, zeros
  // are right as they are, but blanks can be filled.
  is_called_for = if on_weekend >= wet_weekend {
    Int(total) * 2 > expected * 2 - on_weekend or is_far_above(Int(total), on_monday)
  } else {
    own.on(first) is none
  }

  if not is_called_for { return none }

  // If the neighbours had nothing at all, the rain stays on the day that it was read.
  if expected == 0 { weights[weights.size - 1] = 1 }
  Repair.spread(first, own.between(first, monday), total, weights)
}

// Returns Saturday or Sunday, if the days from then until Monday are all blank or all zero. The day
// before them needs a reading, or nobody knows when the gauge was last emptied.
fn first_unread_day(own: Record, monday: Int) -> Int? {
  (friday, saturday, sunday) = (own.on(monday - 3), own.on(monday - 2), own.on(monday - 1))
  if not repair.holds_no_rain(sunday) { return none }
  if saturday == sunday and friday is not none { return monday - 2 }
  if saturday is not none { monday - 1 } else { none }
}

// Hill and valley gauges can differ by a factor of three, give or take a millimeter.
fn is_far_above(a: Int, b: Int) -> Bool { a > b * 3 + 10 }

fn is_roughly(a: Int, b: Int) -> Bool { not is_far_above(a, b) and not is_far_above(b, a) }
