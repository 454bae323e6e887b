// Whether a record has enough readings to size a tank from.
import time
import ./record { Record }

// With fewer, a season may be left out, and a winter's readings would pass almost any tank.
const readings_needed_each_month = 20

// A month's readings have to come from one year. Otherwise a farmer who leaves dry days blank would
// pass, given enough years, with a record in which it rains every day.
pub fn covers_every_month(readings: Record) -> Bool {
  claim result == is_enough(readings)

  var is_covered = [false; 12], in_month = 0
  for at, reading in readings.days {
    invariant at == 0 or is_a_date(readings.first) and is_a_date(readings.first + at - 1)

    spec last = time.date_of_epoch_day(readings.first + at - 1)

    invariant in_month == readings_in(readings, last.year, last.month, at)
    invariant every month in 1..13 { is_covered[month - 1] == has_month(readings, month, at) }

    date = record.date_of(readings.first + at)
    if date.day == 1 { in_month = 0 }
    proof count_goes_on(readings, at)
    if reading is not none { in_month += 1 }
    prove in_month == readings_in(readings, date.year, date.month, at + 1)
    if in_month >= readings_needed_each_month { is_covered[date.month - 1] = true }
  }

  not is_covered.has(false)
}

// The rule, from NOTES.md: each of the twelve months has 20 readings in some year.
pub spec fn is_enough(readings: Record) -> Bool {
  every month in 1..13 { has_month(readings, month, readings.days.size) }
}

spec fn has_month(readings: Record, month: Int, days: Int) -> Bool {
  any year in 0..10_000 { readings_in(readings, year, month, days) >= 20 }
}

// How many of the record's first days are in this month of this year, and have a reading.
spec fn readings_in(readings: Record, year: Int, month: Int, days: Int) -> Int {
  if days <= 0 or days > readings.days.size { return 0 }
  date = time.date_of_epoch_day(readings.first + days - 1)
  counts = readings.days[days - 1] is not none and date.year == year and date.month == month
  readings_in(readings, year, month, days - 1) + Int(counts)
}

spec fn is_a_date(day: Int) -> Bool { -719_528 <= day <= 2_932_896 }

// A month's count starts from 0 on its first day, and otherwise from the day before's.
proof fn count_goes_on(readings: Record, at: Int) {
  require 0 <= at < readings.days.size, is_a_date(readings.first), is_a_date(readings.first + at)

  spec date = time.date_of_epoch_day(readings.first + at)
  spec last = time.date_of_epoch_day(readings.first + at - 1)
  claim readings_in(readings, date.year, date.month, at)
    == if date.day == 1 { 0 } else { readings_in(readings, last.year, last.month, at) }

  if date.day > 1 {
    time.epoch_day_round_trip(time.Date { ..date, day: date.day - 1 })
  }
}
