fn day(date: Str) -> Int {
  (time.Date.parse(date) else panic("that's not a date")).day_number()
}

// The last day of the whole years, in a record that runs between these dates.
fn eve(first: Str, last: Str) -> Text {
  readings = Record {
    first: day(first),
    days: List.filled<record.Reading>(day(last) + 1 - day(first), 0),
  }

  "{record.date_of(readings.first + whole_days(readings) - 1)}"
}

test "whole years end on the eve of the first day's last anniversary" {
  expect eve("2019-01-01", "2022-02-28") == "2021-12-31"
  expect eve("2019-01-01", "2021-12-31") == "2021-12-31"
  expect eve("2019-01-01", "2021-12-30") == "2020-12-31"
  expect eve("2019-03-01", "2020-06-30") == "2020-02-29"
}

test "29 February's anniversary is 1 March, except in a leap year" {
  expect eve("2020-02-29", "2022-02-27") == "2021-02-28"
  expect eve("2020-02-29", "2022-02-28") == "2022-02-28"
  expect eve("2020-02-29", "2024-03-05") == "2024-02-28"
  expect eve("1896-02-29", "1900-03-05") == "1900-02-28"
}

test "a record under a year long is run whole" {
  expect eve("2019-01-10", "2020-01-08") == "2020-01-08"
  expect eve("2020-01-01", "2020-12-30") == "2020-12-30"
  expect whole_days(Record {}) == 0
}
