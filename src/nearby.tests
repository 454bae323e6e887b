// Day 0 is a Thursday, and day 4 a Monday.
fn on_one_day(readings: [Reading]) -> Reading {
  consensus(readings.map(reading => Record { first: 0, days: [reading] }), 0, 1).on(0)
}

expect on_one_day([500]) is none
expect on_one_day([500, none, none]) is none
expect on_one_day([500, 0]) == some(0)
expect on_one_day([500, 0, 80]) == some(80)
expect on_one_day([500, none, 0, 80, 90]) == some(80)

test "a neighbour's Monday is left out if its Sunday is blank" {
  daily = Record { first: 3, days: [100, 10] }
  weekdays_only = Record { first: 3, days: [none, 110] }
  expect consensus([daily, daily, weekdays_only, weekdays_only, weekdays_only], 3, 5).days
    == [100, 10]
}
