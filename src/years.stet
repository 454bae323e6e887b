// How much of a record is whole years.
import time
import ./record { Record }

// Returns how many of its first days those are, or all of them if it's under a year long.
pub fn whole_days(readings: Record) -> Int {
  claim result == days_in_whole_years(readings)

  (first, end) = (record.date_of(readings.first), record.date_of(readings.end()))
  is_short = end.month < first.month or end.month == first.month and end.day < first.day
  year = end.year - Int(is_short)
  anniversary = time.Date.of(year, first.month, first.day) else time.Date { year, month: 3, day: 1 }
  proof time.epoch_day_round_trip(anniversary)

  if year == first.year { readings.days.size } else { anniversary.day_number() - readings.first }
}

// The rule, from NOTES.md: they end on the latest eve of an anniversary of the record's first day.
pub spec fn days_in_whole_years(readings: Record) -> Int {
  claim 0 <= result <= readings.days.size

  days = to_last_anniversary(readings.first, readings.days.size)
  if days == 0 { readings.days.size } else { days }
}

// The most days, up to this many, from `first` to one of its anniversaries. It's 0 if there's none.
spec fn to_last_anniversary(first: Int, days: Int) -> Int {
  claim result == 0 or 0 < result <= days and is_anniversary(first, first + result)
  claim every day in first + result + 1..first + days + 1 { not is_anniversary(first, day) }

  if days <= 0 { return 0 }
  if is_anniversary(first, first + days) { days } else { to_last_anniversary(first, days - 1) }
}

spec fn is_anniversary(first: Int, day: Int) -> Bool {
  (start, date) = (time.date_of_epoch_day(first), time.date_of_epoch_day(day))
  if date.year <= start.year { return false }
  if start.month == 2 and start.day == 29 and not time.is_leap_year(date.year) {
    date.month == 3 and date.day == 1
  } else {
    date.month == start.month and date.day == start.day
  }
}
