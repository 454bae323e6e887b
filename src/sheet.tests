const today = time.Date { year: 2027, month: 3, day: 1 }

fn readings(text: Str) -> List<(Text, Reading)> {
  read_entries(text, today).map(entry => ("{record.date_of(entry.day)}", entry.reading))
}

fn problem(text: Str) -> Text {
  _ = read_entries(text, today) catch e { return e.public_message() }
  "accepted"
}

test "a blank is missing, a zero is dry, and rows can be in any order" {
  expect readings("date,rain_mm\n2027-03-01,12.3\n2027-02-27,\n2027-02-28,0\n")
    == [("2027-02-27", none), ("2027-02-28", 0), ("2027-03-01", 123)]
}

test "a spreadsheet's export is read" {
  expect readings(
    "\u{feff}Notes, Date ,Rain_mm\r\n\"hail, wind\",2/1/2026, 4.50 \r\n,,\r\n,03/01/2026, \r\n"
  ) == [("2026-01-02", 45), ("2026-01-03", none)]
}

test "other columns can share a name" {
  expect readings("date,flag,rain_mm,flag\n2026-01-02,a,4.5,b") == [("2026-01-02", 45)]
}

// Each is a column's name and its cell. The `repeated` ones come both before and after the rain.
test "whatever the other columns hold on one line, the readings are the same" (
  others: [(Text, Text); 2],
  repeated: List<(Text, Text)>,
) {
  extra = repeated.first_items(3)
  columns = extra + [others[0], ("rain_mm", "4.5"), others[1], ("date", "2026-01-02")] + extra
  is_ambiguous = columns.count(((name, _)) => name.trim().lower_ascii() is "date" | "rain_mm") > 2
  file = csv_line(columns.map(column => column.0)) + csv_line(columns.map(column => column.1))
  if is_ambiguous or columns.any(column => has_line_break(column.0)) {
    expect problem(file).starts_with("line 1 ")
  } else if columns.any(column => has_line_break(column.1)) {
    expect problem(file).starts_with("line 2 has a cell that runs over more than one line")
  } else {
    expect readings(file) == [("2026-01-02", 45)]
  }
}

fn has_line_break(cell: Str) -> Bool { cell.contains("\n") or cell.contains("\r") }

fn csv_line(cells: [Text]) -> Text {
  cells.map(cell => `"` + cell.replace(`"`, `""`) + `"`).join(",") + "\n"
}

table Note | typed: Str            | is_whole: Bool {
  blank    | ""                    | true
  plain    | "showers"             | true
  quoted   | `"hail, ""big"" too"` | true
  ditto    | `"`                   | false
  opening  | `"heavy`              | false
  closing  | `about 2"`            | false
}

table Ending | typed: Str {
  lf         | "\n"
  crlf       | "\r\n"
  cr         | "\r"
}

// The first line is the header, and each other has a day's rain.
test "a file has every line read as a row, or is refused at the first that isn't one" (
  lines: [(Note, Ending); 5],
  are_notes_first: Bool,
) {
  var file = ""
  for at, (note, ending) in lines {
    cells = if at == 0 { "date,rain_mm" } else { "2026-01-0{at},{at}" }
    file.add(if are_notes_first { "{note.typed},{cells}" } else { "{cells},{note.typed}" })
    file.add(ending.typed)
  }

  if lines.find_where(((note, ending)) => not note.is_whole or ending is :cr) is some(at) {
    expect problem(file).starts_with("line {at + 1} ")
  } else {
    expect readings(file).map(row => row.1) == [some(10), some(20), some(30), some(40)]
  }
}

test "a cell can't run over lines, even if it's blank or they end with CR alone" {
  rows = each("\"\n\",,", "2026-01-01,\"1\n\",", "2026-01-01,1,\"\r2026-01-02,2,\"", "\"a\nb\"")
  expect problem("date,rain_mm,notes\n\n{rows}\n2026-01-03,3,")
    .starts_with("line 3 has a cell that runs over more than one line")
}

test "an amount is never rounded or guessed" {
  for cell in ["1.25", "trace", "-", "NaN", "99999999999999999999"] {
    expect problem("date,rain_mm\n2026-01-01,{cell}")
      == "line 2 needs a blank, or millimeters to the nearest tenth"
  }

  for cell in ["-0.1", "-99", "999", "6553.6"] {
    expect problem("date,rain_mm\n2026-01-01,{cell}")
      == "line 2 needs a blank, or from 0 to 998.9 mm"
  }
}

test "a wrong date refuses the file" {
  for cell in ["", "2026-02-29", "1/13/2026", "1/2/26", "1/2/3/2026"] {
    expect problem("date,rain_mm\n{cell},1")
      == "line 2 needs a date such as 2026-03-31 or 31/3/2026"
  }

  expect problem("date,rain_mm\n1849-12-31,1") == "line 2 has a date before 1850"
  expect problem("date,rain_mm\n2027-03-02,1") == "line 2 has a date in the future"
  expect problem("date,rain_mm\n2026-01-02,1\n2/1/2026,1") == "line 3 repeats an earlier date"
}

expect problem("day,mm\n2026-01-01,1") == "line 1 has to name the columns date and rain_mm"
expect problem("") == "line 1 has to name the columns date and rain_mm"
expect problem("date,rain_mm\n") == "the file has no rows"
expect problem("date,rain_mm\n2026-01-01") == "line 2 isn't valid CSV"
expect problem("date,rain_mm\n2026-01-01,1,5") == "line 2 isn't valid CSV"

expect problem("date,rain_mm,Rain_mm\n2026-01-01,1,2")
  == "line 1 can only have one date column and one rain_mm column"

test "every amount reads back exactly" (rain: Tenths) {
  expect readings("date,rain_mm\n2026-01-01,{rain / 10}.{rain % 10}")
    == [("2026-01-01", some(rain))]
}

test "no cell causes a panic" (date: Text, rain: Text) {
  _ = problem("date,rain_mm\n{date},1")
  _ = problem("date,rain_mm\n2026-01-01,{rain}")
}
