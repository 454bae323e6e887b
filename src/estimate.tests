const two_days = Gap { first: 11, amounts: [48, none], next_reading: 60 }

// The estimates that are in use from day 9 to day 14.
fn in_use(gap: Gap, first: Int, days: List<Reading>) -> List<Reading> {
  weather = Weather(Record { first, days }, [gap])
  List.filled_by(6, at => weather.estimate_on(9 + at))
}

const used: List<Reading> = [none, none, 48, none, none, none]
const unused = List.filled<Reading>(6, none)

test "a gap's estimates are in use, whatever becomes of the other readings" {
  expect in_use(two_days, 10, [5, none, none, 60]) == used
  expect in_use(two_days, 9, [0, 7, none, none, 60, 3]) == used
  expect in_use(two_days, 11, [none, none, 60]) == used
}

test "they're out of use once the run is shorter or longer, or has another reading after it" {
  expect in_use(two_days, 10, [5, none, 0, 60]) == unused
  expect in_use(two_days, 10, [5, 0, none, 60]) == unused
  expect in_use(two_days, 9, [5, none, none, none, 60]) == unused
  expect in_use(two_days, 10, [5, none, none, none, 60]) == unused
  expect in_use(two_days, 10, [5, none, none, 61]) == unused
}

test "estimates never make a record longer" {
  expect in_use(two_days, 13, [60]) == unused
  expect in_use(two_days, 10, [5]) == unused
  expect in_use(two_days, 0, []) == unused
}

test "a gap that ended the record is out of use once the record grows" {
  at_end = Gap { ..two_days, next_reading: none }
  expect in_use(at_end, 10, [5, none, none]) == used
  expect in_use(at_end, 10, [5, none, none, 0]) == unused
  expect in_use(at_end, 10, [5, none, none, none, 0]) == unused
}
