// What the gauges around one gauge say about each day.
import ./record { Reading, Record, Tenths }

// Returns a reading for each day from `first` up to `end` that at least two neighbours have one
// for. It's the most that over half of them reached, so one faulty neighbour can't make a day look
// wet.
pub fn consensus(neighbours: [Record], first: Int, end: Int) -> Record {
  var days = List<Reading>(), readings = List<Tenths>()
  for day in first..end {
    readings.clear()
    for neighbour in neighbours {
      if neighbour.on(day) is some(rain) and not may_be_weekend_total(neighbour, day) {
        readings.push(rain)
      }
    }

    readings.sort()
    days.push(if readings.size >= 2 { readings[(readings.size - 1) / 2] } else { none })
  }

  Record { first, days }
}

fn may_be_weekend_total(readings: Record, day: Int) -> Bool {
  record.is_monday(day) and readings.on(day - 1) is none
}
