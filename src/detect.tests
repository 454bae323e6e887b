import ./record { Millimeters, Reading, Tenths }

const monday = 4

// A record that starts on a Monday, in millimeters, with _ for a missing day.
fn days(text: Str) -> Record {
  Record { first: monday, days: text.words().map(word => reading_in(word)) }
}

fn reading_in(word: Str) -> Reading {
  if word == "_" { return none }
  Tenths((Millimeters.read(word) else panic("that's not an amount")).units)
}

// The gauge's readings once everything that's proposed is accepted.
fn repaired(own: Str, nearby: Str) -> Record {
  var readings = days(own)
  for each in propose(days(own), days(nearby), []) { expect each.apply_to(edit readings) }
  readings
}

fn kinds(own: Str, nearby: Str) -> List<Kind> {
  propose(days(own), days(nearby), []).map(each => each.kind)
}

test "zeros on the neighbours' wet days become missing, and the rest stay dry" {
  expect repaired("3 0 0 0 0 0 2", "3 0 12 1 5 0 2") == days("3 0 _ 0 _ 0 2")
  expect kinds("3 0 0 0 0 0 2", "3 0 12 1 5 0 2") == [:blanks_as_zero]
}

test "a zero is believed if the neighbours had only a shower, or can't say" {
  expect kinds("3 0 0 2", "3 4.9 _ 2") == []
}

test "a zero isn't a blank if its rain was written on the next day" {
  expect kinds("0 0 12 0", "0 12 0 0") == []
}

test "a weekend total is shared out as the neighbours' rain was" {
  nearby = "0 0 0 0 1 10 5 5 0"
  expect repaired("0 0 0 0 1 _ _ 22.1 0", nearby) == days("0 0 0 0 1 11 5.5 5.6 0")
  expect repaired("0 0 0 0 1 0 0 22.1 0", nearby) == days("0 0 0 0 1 11 5.5 5.6 0")
  expect kinds("0 0 0 0 1 0 0 22.1 0", nearby) == [:weekend_total]
}

test "a Saturday that was read is left alone" {
  expect repaired("0 0 0 0 1 9 0 12", "0 0 0 0 1 10 5 5") == days("0 0 0 0 1 9 6 6")
  expect repaired("0 0 0 0 1 0 _ 12", "0 0 0 0 1 1 5 5") == days("0 0 0 0 1 0 6 6")
}

test "a Monday with only its own rain isn't spread" {
  expect kinds("0 0 0 0 1 _ _ 11", "0 0 0 0 1 4 4 10") == []
  expect kinds("0 0 0 0 1 0 0 11", "0 0 0 0 1 10 0 10") == [:blanks_as_zero]
  expect kinds("0 0 0 0 1 0 0 11", "0 0 0 0 1 0 0 10") == []
}

test "a blank weekend is only proposed as dry if Monday and the neighbours both say so" {
  expect repaired("0 0 0 0 1 _ _ 11", "0 0 0 0 1 0 0 10") == days("0 0 0 0 1 0 0 11")
  expect repaired("0 0 0 0 1 _ _ 0.5", "0 0 0 0 1 0 0 0") == days("0 0 0 0 1 0 0 0.5")
  expect kinds("0 0 0 0 1 _ _ 0", "0 0 0 0 1 8 0 0") == []
  expect kinds("0 0 0 0 1 _ _ 40", "0 0 0 0 1 0 0 0") == []
  expect kinds("0 0 0 0 1 _ _ 0", "0 0 0 0 1 _ 0 0") == []
}

test "the end of a longer gap isn't taken for a weekend" {
  expect kinds("0 0 _ _ _ _ _ 20", "0 0 5 0 1 10 5 5") == []
  expect kinds("_ _ _ _ _ _ _ 20", "0 0 0 0 0 10 5 5") == []
}

test "what the owner has decided isn't proposed again" {
  (own, nearby) = (days("0 0 1 0 0"), days("9 0 1 9 0"))
  proposed = propose(own, nearby, [])
  expect proposed.size == 2
  expect propose(own, nearby, proposed[..1]) == proposed[1..]
}

test "any readings give repairs that can all be made together" (pairs: List<(Reading, Reading)>) {
  own = Record { first: monday, days: pairs.map(pair => pair.0) }
  var readings = copy own
  for each in propose(own, Record { first: monday, days: pairs.map(pair => pair.1) }, []) {
    expect each.fits(own) and each.apply_to(edit readings) and each.after != each.before
  }
}
