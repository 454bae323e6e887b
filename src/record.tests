test "writing past either end leaves the days between missing" {
  var record = Record {}
  record.write(10, [5, 0])
  record.write(14, [7])
  record.write(8, [1])
  expect record == Record { first: 8, days: [1, none, 5, 0, none, none, 7] }
  expect record.between(7, 11) == [none, 1, none, 5]
  expect record.without_missing_days() == [1, 5, 0, 7] and record.missing_days() == 3
}

expect Record { first: 3, days: [none, 0, none, 2, none] }.trimmed()
  == Record { first: 4, days: [0, none, 2] }

expect Record { first: 3, days: [none] }.trimmed() == Record {}

test "Mondays agree with the calendar" (date: time.Date) {
  expect is_monday(date.day_number()) == (date.weekday() == 1)
}

expect Tenths.of(Int(largest_reading) + 1) is none
