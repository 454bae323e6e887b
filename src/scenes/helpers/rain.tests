// Describes what a farmer wrote down, as in `in_2020(6).on("2020-06-06", "_ _ 18")`.
import time

// A cell for each day from `first`, in millimeters. A blank one is "".
pub data Rain { first: Int, cells: List<Text> }

pub fn day_of(date: Str) -> Int {
  (time.Date.parse(date) else panic("that's not a date")).day_number()
}

fn Rain.date_at(self, at: Int) -> time.Date { time.Date.from_day_number(@first + at) }

// The same reading on every day, from one date to another.
pub fn Rain.new(from: Str, to: Str, mm: Int) -> Rain {
  Rain { first: day_of(from), cells: List.filled(day_of(to) + 1 - day_of(from), "{mm}") }
}

// Has these readings from this date on, with _ for a blank.
pub fn Rain.on(self, date: Str, readings: Str) -> Rain {
  var cells = copy @cells
  for at, word in readings.words().list() {
    cells[day_of(date) - @first + at] = word.replace("_", "")
  }

  Rain { first: @first, cells }
}

// Has this one reading, or _, on each date that's picked.
pub fn Rain.whenever(self, is_picked: fn(time.Date) -> Bool, reading: Str) -> Rain {
  cell = reading.replace("_", "")
  Rain {
    first: @first,
    cells: List.filled_by(@cells.size, at => if is_picked(@date_at(at)) {
      cell
    } else {
      @cells[at]
    }),
  }
}

// Leaves every Saturday and Sunday blank, and adds their rain to Monday's.
pub fn Rain.unread_at_weekends(self) -> Rain {
  var cells = List<Text>(), in_gauge = 0
  for at, cell in @cells {
    in_gauge += cell.to_int() else panic("this needs whole millimeters")
    if @date_at(at).weekday() >= 6 {
      cells.push("")
    } else {
      cells.push("{in_gauge}")
      in_gauge = 0
    }
  }

  Rain { first: @first, cells }
}

// The rows of a file to upload.
pub fn Rain.rows(self) -> Text {
  List.filled_by(@cells.size, at => "{@date_at(at)},{@cells[at]}").join("\n")
}

// In the usual weather, January and February are dry, and every other day has the same rain.
pub fn dry_summers(from: Str, to: Str, mm: Int) -> Rain {
  Rain(from, to, mm).whenever(date => date.month <= 2, "0")
}

pub fn in_2020(mm: Int) -> Rain { dry_summers("2020-01-01", "2020-12-31", mm) }

pub fn three_years(mm: Int) -> Rain { dry_summers("2019-01-01", "2021-12-31", mm) }

// It rains 20 mm a day in 2025, apart from the 61 days of June and July.
pub const dry_winter =
  Rain("2025-01-01", "2025-12-31", 20).whenever(date => date.month is 6 | 7, "0")
