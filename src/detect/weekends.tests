import ../detect { propose }
import ../record { Reading }
import ./helpers {
  days, district, Fall, from_friday, kinds, monday, proposed_in, repaired, WideFall,
}

test "a weekend total is shared out as the neighbours' rain was" {
  around = "0 0 0 0 1 10 5 5 0"
  expect repaired("0 0 0 0 1 _ _ 22.1 0", around) == days("0 0 0 0 1 11 5.5 5.6 0")
  expect repaired("0 0 0 0 1 0 0 22.1 0", around) == days("0 0 0 0 1 11 5.5 5.6 0")
  expect kinds("0 0 0 0 1 0 0 22.1 0", around) == [:weekend_total]
}

// The farm has from 40% to 300% of its neighbours' rain, and little of that fell on Monday.
test "a wet weekend's rain goes back on its days, however wet or dry the farm is" (
  on_saturday: Fall,
  on_sunday: WideFall,
  is_reversed: Bool,
) {
  weekend = if is_reversed { [on_sunday, on_saturday] } else { [on_saturday, on_sunday] }
  for on_monday in 0..=weekend.sum() / 20 {
    weather = [1, weekend[0], weekend[1], on_monday, 0]
    around = from_friday(weather.map(mm => mm * 10))
    for tenths_per_mm in 4..=30 {
      truth = weather.map(mm => mm * tenths_per_mm)
      for unread in [none, some(Tenths(0))] {
        var own = from_friday(truth)
        own.write(own.first + 1, [unread, unread, Tenths(truth[1..4].sum())])
        for fix in propose(own, around, []) { expect fix.apply_to(edit own) }
        expect own == from_friday(truth)
      }
    }
  }
}

test "a Saturday that was read is left alone" {
  expect repaired("0 0 0 0 1 9 0 12", "0 0 0 0 1 10 5 5") == days("0 0 0 0 1 9 6 6")
  expect repaired("0 0 0 0 1 0 _ 12", "0 0 0 0 1 1 5 5") == days("0 0 0 0 1 0 6 6")
}

test "a Monday with only its own rain isn't spread" {
  expect kinds("0 0 0 0 1 _ _ 11", "0 0 0 0 1 4 4 10") == []
  expect kinds("0 0 0 0 1 0 0 11", "0 0 0 0 1 10 0 10") == [:blanks_as_zero]
  expect kinds("0 0 0 0 1 0 0 11", "0 0 0 0 1 0 0 10") == []
}

test "a blank weekend is only proposed as dry if Monday and the neighbours both say so" {
  expect repaired("0 0 0 0 1 _ _ 11", "0 0 0 0 1 0 0 10") == days("0 0 0 0 1 0 0 11")
  expect repaired("0 0 0 0 1 _ _ 0.5", "0 0 0 0 1 0 0 0") == days("0 0 0 0 1 0 0 0.5")
  expect kinds("0 0 0 0 1 _ _ 0", "0 0 0 0 1 8 0 0") == []
  expect kinds("0 0 0 0 1 _ _ 40", "0 0 0 0 1 0 0 0") == []
  expect kinds("0 0 0 0 1 _ _ 0", "0 0 0 0 1 _ 0 0") == []
}

test "the end of a longer gap isn't taken for a weekend" {
  expect kinds("0 0 _ _ _ _ _ 20", "0 0 5 0 1 10 5 5") == []
  expect kinds("_ _ _ _ _ _ _ 20", "0 0 0 0 0 10 5 5") == []
}

test "a farmer who never reads the gauge at weekends gets most of that rain back on its day" {
  gauges = district(each(0..5), 7 * 150 + 1)
  var own = copy gauges[0]
  unread: Reading = each(none, some(0))
  for saturday in monday + 5..own.end() by 7 {
    total = own.between(saturday, saturday + 3).sum(reading => Int(reading else 0))
    own.write(saturday, [unread, unread, Tenths(total)])
  }

  var readings = copy own
  for fix in proposed_in(gauges, own) { expect fix.apply_to(edit readings) }
  expect misplaced(readings, gauges[0]) * 4 < misplaced(own, gauges[0])
}

fn misplaced(readings: Record, truth: Record) -> Int {
  var total = 0
  for day in truth.first..truth.end() {
    total += (Int(readings.on(day) else 0) - Int(truth.on(day) else 0)).abs()
  }

  total
}
