import ../detect { propose }
import ../nearby
import ../record { Reading }
import ../repair { Kind }
import ./helpers { days, district, kinds, proposed_in, repaired }

const showers = "0 0 8 0 0 15 3 0 0 20 0 0 6 0 0 9 0 0"

test "readings that are a day late or early are moved, and the day that they leave is missing" {
  late = "0 0 0 8 0 0 15 3 0 0 20 0 0 6 0 0 9 0"
  expect kinds(late, showers) == [:dated_a_day_late]
  expect repaired(late, showers) == days("0 0 8 0 0 15 3 0 0 20 0 0 6 0 0 9 _ 0")

  early = "0 8 0 0 15 3 0 0 20 0 0 6 0 0 9 0 0 0"
  expect kinds(early, showers) == [:dated_a_day_early]
  expect repaired(early, showers) == days("0 _ 8 0 0 15 3 0 0 20 0 0 6 0 0 9 0 0")
}

test "only the stretch that's shifted is moved" {
  right = "0 30 0 0 25 0 0"
  expect repaired(
    "{right} 0 0 0 8 0 0 15 3 0 0 20 0 0 6 0 0 9 0 {right}",
    "{right} {showers} {right}",
  ) == days("{right} 0 0 8 0 0 15 3 0 0 20 0 0 6 0 0 9 _ 0 {right}")
}

test "three wet days aren't enough to show a shift" {
  expect kinds("0 0 8 0 9 0 7 0", "0 8 0 9 0 7 0 0") == []
}

// In each, the wet spell is a day out, but it can't move, since the day beside it has rain too.
test "wet days that stay where they are aren't evidence for moving others" {
  expect kinds("4 4 4 30 3 25 2 40 0 0.5 0 0", "4 4 30 3 25 2 40 0 0.5 0 0 0") == []
  expect kinds("0 0 0 0 0 40 2 25 3 30 3 3", "0 4 0 0 0 0 40 2 25 3 30 3") == []
}

test "wet Sundays that are read on Monday aren't a shift" {
  expect kinds("0 {"0 0 0 0 0 0 10 ".repeat(5)}", "0 {"0 0 0 0 0 10 0 ".repeat(5)}")
    == List.filled(5, Kind.weekend_total)
}

test "a shift isn't blamed on a gauge that agrees with one of its two neighbours" {
  (right, late) = (days(showers), days("0 {showers}"))
  expect propose(right, nearby.consensus([right, late], right.first, right.end()), []) == []
}

test "two months of shifted dates are found in noisy weather" {
  gauges = district(each(0..10), 365)
  (step, kind) = each((-1, Kind.dated_a_day_late), (1, Kind.dated_a_day_early))
  var own = copy gauges[0]
  own.write(100, gauges[0].between(100 + step, 160 + step))
  found = proposed_in(gauges, own).filter(fix => fix.kind is :dated_a_day_late | :dated_a_day_early)
  expect found.size == 1 and found[0].kind == kind
  expect found[0].first >= 90 and found[0].end() <= 170 and found[0].before.size >= 35
}

// Each shift is judged as the owner sees it, by its own days. Short stretches often begin or end in
// a wet spell.
test "every shift is borne out by the readings that it moves" {
  gauges = district(each(0..20), 730)
  (step, kind) = each((-1, Kind.dated_a_day_late), (1, Kind.dated_a_day_early))
  var own = copy gauges[0]
  for first in 30..700 by 60 {
    own.write(first, gauges[0].between(first + step, first + step + 25))
  }

  around = nearby.consensus(gauges[1..], own.first - 1, own.end() + 1)
  found = propose(own, around, []).filter(fix => fix.kind == kind)
  expect found.size >= 4
  for fix in found {
    moved = fix.days().filter(day => fix.first <= day + step < fix.end())
    as_dated = moved.map(day => mismatch(own.on(day), around.on(day)))
    if_moved = moved.map(day => mismatch(own.on(day), around.on(day + step)))
    expect if_moved.sum() * 2 <= as_dated.sum()

    is_clear = List.filled_by(moved.size, at => {
      own.on(moved[at]) is some(rain) and rain >= 20 and if_moved[at] * 2 < as_dated[at]
    })

    expect is_clear.count(it => it) >= 4
  }
}

fn mismatch(own: Reading, around: Reading) -> Int {
  (some(a), some(b)) = (own, around) else panic("a district has no missing days")
  ((Int(a) * 10).isqrt() - (Int(b) * 10).isqrt()).abs()
}
