import random

fn steady(days: Size, rain: Tenths) -> Record {
  Record { first: 0, days: List.filled<Reading>(days, rain) }
}

// The amounts that are offered for a gauge that had 6 mm for 201 days where its neighbours had
// 5 mm, and then these readings and nearby figures.
fn offered_after(readings: [Reading], around: [Reading]) -> List<Reading> {
  var own = steady(201, 60), nearby = steady(201, 50)
  own.write(201, readings)
  nearby.write(201, around)
  (for_gaps(own, nearby, []) else panic("200 days are enough")).flat_map(gap => gap.amounts)
}

test "an estimate is 80% of what the neighbours suggest, and a day without them stays missing" {
  expect offered_after([none, none, none, none, 0], [50, 0, none, 33, 0]) == [48, 0, none, 31]
}

test "a gap isn't offered if none of its days has an estimate" {
  expect offered_after([none, none, 60], [none, none, 50]) == []
}

test "an estimate is rounded down once" {
  // That's 22.08 tenths. Rounding 27.6 down before taking 80% of it would give 21.
  expect offered_after([none, 0], [23, 0]) == [22]
}

test "an estimate is at most 998.9 mm" {
  expect Overlap { days: 180, own_rain: 9_000, nearby_rain: 2_000 }.estimate_day(9_000) == 9_989
}

test "what the next reading has above its own estimate comes off the latest days" {
  expect offered_after([none, none, 48], [50, 50, 50]) == [48, 48]
  expect offered_after([none, none, 49], [50, 50, 50]) == [48, 47]
  expect offered_after([none, none, none, 100], [50, 50, none, 50]) == [44, 0, none]
  expect offered_after([none, none, 9_000], [50, 50, 50]) == [0, 0]
}

test "all of the next reading comes off if its day has no estimate" {
  expect offered_after([none, none, 10], [50, 50, none]) == [48, 38]
}

test "nothing comes off a gap that ends the record" {
  expect offered_after([none], [50, 50]) == [48]
}

test "it takes 180 days and 200 mm nearby, and a record's first day isn't one of them" {
  expect for_gaps(steady(181, 60), steady(181, 50), []) == some([])
  expect for_gaps(steady(180, 60), steady(181, 50), []) is none
  expect for_gaps(Record {}, Record {}, []) is none

  var nearby = steady(201, 10)
  expect for_gaps(steady(201, 60), nearby, []) == some([])
  nearby.write(200, [9])
  expect for_gaps(steady(201, 60), nearby, []) is none
}

test "a whole gap is left out if a proposed repair has one of its days" {
  var own = steady(300, 60)
  own.write(250, [none, none, none])
  day = each(249..254)
  gaps = for_gaps(own, steady(300, 50), [Repair.restore_blanks(day, [true])])
  expect gaps?.size == if 250 <= day <= 252 { 0 } else { 1 }
}

// A plain version, written from NOTES.md, of what's offered for one day.
fn plain_estimate(own: Record, nearby: Record, proposed: [Int], day: Int) -> Int? {
  if own.on(day) is not none { return none }
  var first = day, last = day
  while first > own.first and own.on(first - 1) is none { first -= 1 }
  while last < own.end() - 1 and own.on(last + 1) is none { last += 1 }
  if proposed.any(each => first <= each <= last) { return none }

  // Take a tenth at a time off the last day that has any left.
  var amounts = days_from(first, last + 1).map(each => plain_guess(own, nearby, each))
  for _ in (plain_guess(own, nearby, last + 1) else 0)..Int(own.on(last + 1) else 0) {
    at = amounts.find_last_where(amount => (amount else 0) > 0) else break
    amounts[at] = amounts[at].map(amount => amount - 1)
  }

  amounts[day - first]
}

fn days_from(first: Int, end: Int) -> List<Int> { List.filled_by(end - first, at => first + at) }

fn compared_days(own: Record, nearby: Record) -> List<Int> {
  days_from(own.first, own.end())
    .filter(day => not [own.on(day), own.on(day - 1), nearby.on(day)].has(none))
}

fn rain_on(readings: Record, days: [Int]) -> Int { days.sum(day => Int(readings.on(day) else 0)) }

fn plain_guess(own: Record, nearby: Record, day: Int) -> Int? {
  days = compared_days(own, nearby)
  min(Int(try nearby.on(day)) * rain_on(own, days) * 4 / (rain_on(nearby, days) * 5), 9_989)
}

fn patchy(edit rng: random.Rng, first: Int, days: Size) -> Record {
  var readings = List<Reading>(), is_away = rng.chance(0.5)
  wettest = [30, 300, 9_990][rng.below(3)]
  for _ in 0..days {
    is_away = rng.chance(if is_away { 0.6 } else { 0.07 })
    readings.push(
      if is_away { none } else if rng.chance(0.4) { 0 } else { Tenths(rng.below(wettest)) }
    )
  }

  Record { first, days: readings }
}

test "the offer agrees with a plain version" (seed: u32) {
  var rng = random.new(seed)
  (own, nearby) = (patchy(edit rng, 100, 300), patchy(edit rng, 99, 302))
  proposed = List.filled_by(10, _ => 100 + rng.below(300))
  offered = for_gaps(own, nearby, proposed.map(day => Repair.restore_blanks(day, [true])))

  days = compared_days(own, nearby)
  expect (offered is none) == (days.size < 180 or rain_on(nearby, days) < 2_000)
  var amounts = Record {}
  for gap in offered else return { amounts.write(gap.first, gap.amounts) }
  for day in own.first..own.end() {
    expect amounts.on(day).map(amount => Int(amount)) == plain_estimate(own, nearby, proposed, day)
  }
}
