// A gauge's daily readings.
import time

// A reading in tenths of a millimeter. It stops short of 999 mm, which no farm gets in a weekend
// and which old records use to mean "no reading".
pub type Tenths = u16 where it < 9_990

pub const largest_reading: Tenths = 9_989

// How rain is written for people. Inside, it's always a whole number of tenths.
pub type Millimeters = Decimal(1)

// A day's reading, or none if it's missing. That's never the same as 0.
pub type Reading = Tenths?

pub fn millimeters(reading: Reading) -> Millimeters? {
  reading.map(rain => Millimeters.units(Int(rain)))
}

// Days are numbered as `time.Date.day_number` does, so that they can be added and subtracted.
pub fn date_of(day: Int) -> time.Date { time.Date.from_day_number(day) }

// Day 4 was Monday, 5 January 1970.
pub fn is_monday(day: Int) -> Bool { day.floor_mod(7) == 4 }

// One reading for each day from `first`. Every day outside those is missing.
pub data Record { first: Int = 0, days: List<Reading> = [] }

// The day after the last.
pub fn Record.end(self) -> Int { @first + @days.size }

pub fn Record.overlaps(self, other: Record) -> Bool {
  max(@first, other.first) < min(@end(), other.end())
}

pub fn Record.on(self, day: Int) -> Reading {
  if @first <= day and day < @end() { @days[day - @first] } else { none }
}

// The readings from `first` up to `end`, which is left out.
pub fn Record.between(self, first: Int, end: Int) -> List<Reading> {
  require first <= end
  claim result.size == end - first
  claim every at, reading in result { reading == @on(first + at) }

  List.filled_by(end - first, at => @on(first + at))
}

// Replaces the readings from `first` on, and makes the record longer if it has to.
pub fn Record.write(edit self, first: Int, readings: [Reading]) {
  // Every other day stays as it was, so a gap that this opens is missing and not dry.
  claim every day: Int {
    reading_on(self, day)
      == if first <= day < first + readings.size {
        readings[day - first]
      } else {
        reading_on(old self, day)
      }
  }

  claim span_of(self) == span_of(old self).widened(first, readings.size)

  if @days.is_empty() { @first = first }
  if first < @first {
    @days = List.filled<Reading>(@first - first, none) + @days
    @first = first
  }

  offset = first - @first
  if offset + readings.size > @days.size {
    @days.grow_by(offset + readings.size - @days.size, none)
  }

  @days[offset..offset + readings.size].copy_from(readings)
}

pub spec fn reading_on(record: Record, day: Int) -> Reading {
  if record.first <= day < record.first + record.days.size {
    record.days[day - record.first]
  } else {
    none
  }
}

// The days that a record has room for.
pub spec data Span { first: Int, end: Int }

pub spec fn span_of(record: Record) -> Span {
  Span { first: record.first, end: record.first + record.days.size }
}

pub spec fn Span.widened(self, first: Int, days: Int) -> Span {
  if @first == @end { return Span { first, end: first + days } }
  Span { first: min(@first, first), end: max(@end, first + days) }
}

pub spec fn total_rain(record: Record) -> Int { record.days.sum(reading => Int(reading else 0)) }

// The same record, from its first reading to its last.
pub fn Record.trimmed(self) -> Record {
  claim every day: Int { reading_on(result, day) == reading_on(self, day) }
  claim is_trimmed(result)

  start = @days.find_where(reading => reading is not none) else return Record {}
  last = @days.find_last_where(reading => reading is not none) else return Record {}
  Record { first: @first + start, days: copy @days[start..last + 1] }
}

pub spec fn is_trimmed(record: Record) -> Bool {
  record.days.size == 0
    or record.days[0] is not none and record.days[record.days.size - 1] is not none
}

// The readings in order, without the days that are missing.
pub fn Record.without_missing_days(self) -> List<Tenths> {
  claim result.size == @days.count(reading => reading is not none)
  claim result.count(rain => rain == 0) == @days.count(reading => reading == some(0))

  @days.filter_map(reading => reading)
}

pub fn Record.missing_days(self) -> Int { @days.count(reading => reading is none) }
