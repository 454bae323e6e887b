// Estimates for a gauge's missing days. They're kept apart from its readings, and offer.stet works
// out their amounts.
import ./record { Reading, Record }

// The estimates for one whole run of missing days, from `first` on. A day that has none stays
// missing. They allow for the reading after the run, which is none if that ends the record.
pub data Gap { first: Int, amounts: List<Reading>, next_reading: Reading }

// The day after the last.
pub fn Gap.end(self) -> Int { @first + @amounts.size }

// The rule, from NOTES.md: it's the same run of missing days, with the same reading after it.
pub spec fn is_as_it_was(gap: Gap, readings: Record) -> Bool {
  (end, record_end) = (gap.first + gap.amounts.size, readings.first + readings.days.size)
  readings.first <= gap.first
    and end <= record_end
    and (every day in gap.first..end { record.reading_on(readings, day) is none })
    and (gap.first == readings.first or record.reading_on(readings, gap.first - 1) is not none)
    and (end == record_end or record.reading_on(readings, end) is not none)
    and record.reading_on(readings, end) == gap.next_reading
}

fn Gap.is_in_use(self, readings: Record) -> Bool {
  claim result == is_as_it_was(self, readings)

  readings.first <= @first
    and @end() <= readings.end()
    and readings.days[@first - readings.first..@end() - readings.first].all(day => day is none)
    and (@first == readings.first or readings.on(@first - 1) is not none)
    and (@end() == readings.end() or readings.on(@end()) is not none)
    and readings.on(@end()) == @next_reading
}

// What quotes are worked out from: a repaired record, and the same with the estimates that are in
// use written in.
pub type Weather { pub readonly readings: Record, pub readonly filled: Record }
  claim @filled.first == @readings.first and @filled.days.size == @readings.days.size
  // An estimate never takes a reading's place.
  claim every at, reading in @readings.days { reading is none or @filled.days[at] == reading }

pub Weather is Equal

pub fn Weather.new(readings: Record, gaps: [Gap]) -> Weather {
  claim result.readings == readings and result.uses(gaps)

  var filled = copy readings
  for gap in gaps {
    if gap.is_in_use(readings) { filled.write(gap.first, gap.amounts) }
  }

  Weather { readings, filled }
}

// The estimate that's in use on a day.
pub fn Weather.estimate_on(self, day: Int) -> Reading {
  claim result is none or record.reading_on(@readings, day) is none

  if @readings.on(day) is none { @filled.on(day) } else { none }
}

pub spec fn Weather.uses(self, gaps: [Gap]) -> Bool { is_filled(@filled, @readings, gaps) }

// Only one weather meets that, for each record.
pub proof fn one_weather(a: Weather, b: Weather, gaps: [Gap]) {
  about a.uses(gaps), b.uses(gaps)
  claim if a.readings == b.readings and a.uses(gaps) and b.uses(gaps) { a == b }
}

spec fn is_filled(filled: Record, readings: Record, gaps: [Gap]) -> Bool {
  filled.first == readings.first
    and filled.days.size == readings.days.size
    and every at, rain in filled.days { rain == rain_on(readings, gaps, readings.first + at) }
}

// A day has its gap's estimate while that gap is as it was, or else its reading.
spec fn rain_on(readings: Record, gaps: [Gap], day: Int) -> Reading {
  claim record.reading_on(readings, day) is none or result == record.reading_on(readings, day)

  last = gaps.last() else return record.reading_on(readings, day)
  if is_as_it_was(last, readings) and last.first <= day < last.first + last.amounts.size {
    last.amounts[day - last.first]
  } else {
    rain_on(readings, gaps[..gaps.size - 1], day)
  }
}
