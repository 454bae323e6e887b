// Estimates for a gauge's missing days. They're kept apart from its readings, and offer.stet works
// out their amounts.
import ./record { Reading, Record }

// The estimates for one whole run of missing days, from `first` on. A day that has none stays
// missing. They allow for the reading after the run, which is none if that ends the record.
pub data Gap { first: Int, amounts: List<Reading>, next_reading: Reading }

// The day after the last.
pub fn Gap.end(self) -> Int { @first + @amounts.size }

// The rule, from NOTES.md: it's the same run of missing days, with the same reading after it.
pub spec fn is_as_it_was(gap: Gap, readings: Record) -> Bool {
  (end, record_end) = (gap.first + gap.amounts.size, readings.first + readings.days.size)
  readings.first <= gap.first
    and end <= record_end
    and (every day in gap.first..end { record.reading_on(readings, day) is none })
    and (gap.first == readings.first or record.reading_on(readings, gap.first - 1) is not none)
    and (end == record_end or record.reading_on(readings, end) is not none)
    and record.reading_on(readings, end) == gap.next_reading
}
