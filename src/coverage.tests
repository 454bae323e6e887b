import ./record { Reading }

fn day_in(year: time.Year, month: Int, day: Int) -> Int {
  (time.Date.of(year, month, day) else panic("that's not a date")).day_number()
}

fn dry_days(first: Int, days: Size) -> Record {
  Record { first, days: List.filled<Reading>(days, 0) }
}

test "385 readings in a row are enough, whichever day they start on" {
  for first in day_in(2023, 1, 1)..day_in(2025, 1, 1) {
    expect covers_every_month(dry_days(first, 385))
  }
}

test "the month that a record starts in needs 20 readings in one year" {
  expect covers_every_month(dry_days(day_in(2025, 1, 12), 365))
  expect not covers_every_month(dry_days(day_in(2025, 1, 13), 365))
}

test "the months can come from different years" {
  var readings = dry_days(day_in(1850, 1, 1), 181)
  expect not covers_every_month(readings)
  readings.write(day_in(2026, 7, 1), List.filled<Reading>(184, 0))
  expect covers_every_month(readings)
}
