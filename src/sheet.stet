// Reads an uploaded CSV file, which has the columns `date` and `rain_mm`.
import csv
import error
import time
import ./record { Millimeters, Reading, Tenths }

// New Zealand's oldest rainfall records begin in the 1850s.
const earliest_year = 1850

// A row of the file.
pub data Entry { day: Int, reading: Reading }

pub spec fn has_no_repeats(entries: [Entry]) -> Bool {
  every at, entry in entries {
    every earlier in 0..at { entries[earlier].day != entry.day }
  }
}

// Returns the rows in the order of their dates. If any row is wrong, the whole file is refused.
pub fn read_entries(text: Str, today: time.Date) -> List<Entry> {
  claim if succeeds { has_no_repeats(result) }

  var entries = read_rows(text, today)
  if entries.is_empty() {
    fail error.bad_request("the file has no rows", code: "bad_file")
  }

  entries.sort_by_int(entry => entry.day)
  entries
}

fn read_rows(text: Str, today: time.Date) -> List<Entry> {
  claim if succeeds { has_no_repeats(result) }

  // A named reader would refuse a file whose other columns share a name.
  var rows = csv.reader(text, ',')
  rows.max_cells = 1_000
  names: List<Text> = if next_row(edit rows) {
    rows.row.map(name => name.trim().lower_ascii())
  } else {
    []
  }

  (date_column, rain_column) = (column(names, "date"), column(names, "rain_mm"))

  var entries = List<Entry>(), seen = Set<Int>()
  while next_row(edit rows) {
    invariant has_no_repeats(entries) and every entry in entries { seen.has(entry.day) }

    // An extra cell may be half of an amount, as in 1,5.
    if rows.row.size != names.size { fail refusal(rows.line, "isn't valid CSV") }

    // A spreadsheet saves an empty row as commas.
    if rows.row.all(cell => cell.is_blank()) { continue }
    date = read_date(rows.row[date_column].trim())
      else fail refusal(rows.line, "needs a date such as 2026-03-31 or 31/3/2026")
    if date.year < earliest_year { fail refusal(rows.line, "has a date before {earliest_year}") }
    if date > today { fail refusal(rows.line, "has a date in the future") }

    day = date.day_number()
    if seen.has(day) { fail refusal(rows.line, "repeats an earlier date") }
    seen.add(day)
    entries.push(Entry { day, reading: read_reading(rows.row[rain_column].trim(), rows.line) })
  }

  entries
}

// A row has to be one line, since two stray quote marks make the rows between them one cell.
fn next_row(edit rows: csv.Reader) -> Bool {
  // A stray quote may only cause an error further down, so this names the line that the row begins
  // on.
  has_row = rows.next() catch _ { fail refusal(rows.line, "isn't valid CSV") }
  if has_row and rows.row.any(cell => cell.has('\n') or cell.has('\r')) {
    fail refusal(
      rows.line,
      "has a cell that runs over more than one line; look for a lone quote mark",
    )
  }

  has_row
}

fn column(names: [Text], name: Str) -> Int {
  if names.count(each_name => each_name == name) > 1 {
    fail refusal(1, "can only have one date column and one rain_mm column")
  }

  names.find(name) else fail refusal(1, "has to name the columns date and rain_mm")
}

// With slashes the day comes first, as it does in New Zealand.
fn read_date(cell: Str) -> time.Date? {
  [day, month, year] = cell.split('/').list() else return time.Date.parse(cell)
  if year.size != 4 { return none }
  time.Date.of(try year.to_int(), try month.to_int(), try day.to_int())
}

fn read_reading(cell: Str, line: Int) -> Reading {
  // A blank is missing, and nothing else is.
  claim if succeeds { (result is none) == cell.is_empty() }
  claim if cell.is_empty() { succeeds }

  if cell.is_empty() { return none }
  rain = Millimeters.read(cell)
    else fail refusal(line, "needs a blank, or millimeters to the nearest tenth")
  some(Tenths.of(rain.units) else fail refusal(line, "needs a blank, or from 0 to 998.9 mm"))
}

fn refusal(line: Int, problem: error.Sentence) -> error.Error {
  error.bad_request("line {line} {problem}", code: "bad_file")
}
