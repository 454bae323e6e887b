import random
import ./history { Verdict }
import ./nearby
import ./record { Millimeters, Reading, Tenths }

const monday = 4

// A record that starts on a Monday, in millimeters, with _ for a missing day.
fn days(text: Str) -> Record {
  Record { first: monday, days: text.words().map(word => reading_in(word)) }
}

fn reading_in(word: Str) -> Reading {
  if word == "_" { return none }
  Tenths((Millimeters.read(word) else panic("that's not an amount")).units)
}

// The gauge's readings once everything that's proposed is accepted.
fn repaired(own: Str, around: Str) -> Record {
  var readings = days(own)
  for fix in propose(days(own), days(around), []) { expect fix.apply_to(edit readings) }
  readings
}

fn kinds(own: Str, around: Str) -> List<Kind> {
  propose(days(own), days(around), []).map(fix => fix.kind)
}

test "zeros on the neighbours' wet days become missing, and the rest stay dry" {
  expect repaired("3 0 0 0 0 0 2", "3 0 12 1 5 0 2") == days("3 0 _ 0 _ 0 2")
  expect kinds("3 0 0 0 0 0 2", "3 0 12 1 5 0 2") == [:blanks_as_zero]
}

test "a zero is believed if the neighbours had only a shower, or can't say" {
  expect kinds("3 0 0 2", "3 4.9 _ 2") == []
}

test "a zero isn't a blank if its rain was written on the next day" {
  expect kinds("0 0 12 0", "0 12 0 0") == []
}

test "a zero isn't a blank if its rain was written after a missing day" {
  expect kinds("1 0 _ 12 0", "1 12 0 0 0") == []
}

test "a missing day's own rain doesn't explain the zero before it" {
  expect kinds("1 0 _ 20 0", "1 12 20 0 0") == [:blanks_as_zero]
  expect kinds("1 0 _ 20 0", "1 12 _ 0 0") == [:blanks_as_zero]
}

// The gauge isn't read for five days from a Tuesday. Each of those is written as a zero or left
// blank, and the neighbours had the same weather.
test "zeros are proposed as blanks when their rain was lost, and not when it was read late" (
  unread: [(u8, Bool); 5],
  on_sunday: u8,
) {
  weather: List<Tenths> = unread.map(((rain, _)) => Tenths(rain))
  written = unread.map<Reading>(((_, is_zero)) => if is_zero { 0 } else { none })
  around = Record {
    first: monday + 1,
    days: (weather + [Tenths(on_sunday) + 1]).map<Reading>(rain => rain),
  }

  for is_lost in [false, true] {
    read_late = if is_lost { 0 } else { weather.sum(rain => Int(rain)) }
    own = Record {
      first: monday + 1,
      days: written + [some(Tenths(read_late + Int(on_sunday) + 1))],
    }

    var readings = copy own
    for fix in propose(own, around, []) { expect fix.apply_to(edit readings) }
    for at, rain in weather {
      expect readings.days[at] == if is_lost and rain >= 50 { none } else { written[at] }
    }
  }
}

test "a large reading some days earlier doesn't explain a zero" {
  expect kinds("30 0 0 0 0", "5 0 0 12 0") == [:blanks_as_zero]
}

test "a weekend total is shared out as the neighbours' rain was" {
  around = "0 0 0 0 1 10 5 5 0"
  expect repaired("0 0 0 0 1 _ _ 22.1 0", around) == days("0 0 0 0 1 11 5.5 5.6 0")
  expect repaired("0 0 0 0 1 0 0 22.1 0", around) == days("0 0 0 0 1 11 5.5 5.6 0")
  expect kinds("0 0 0 0 1 0 0 22.1 0", around) == [:weekend_total]
}

type Fall = Int where 0 <= it <= 100  // in whole millimeters
type WideFall = Int where 5 <= it <= 100

// A record that starts on a Friday.
fn from_friday(rain: [Int]) -> Record {
  Record { first: monday + 4, days: rain.map<Reading>(tenths => Tenths(tenths)) }
}

// The farm has from 40% to 300% of its neighbours' rain, and little of that fell on Monday.
test "a wet weekend's rain goes back on its days, however wet or dry the farm is" (
  on_saturday: Fall,
  on_sunday: WideFall,
  is_reversed: Bool,
) {
  weekend = if is_reversed { [on_sunday, on_saturday] } else { [on_saturday, on_sunday] }
  for on_monday in 0..=weekend.sum() / 20 {
    weather = [1, weekend[0], weekend[1], on_monday, 0]
    around = from_friday(weather.map(mm => mm * 10))
    for tenths_per_mm in 4..=30 {
      truth = weather.map(mm => mm * tenths_per_mm)
      for unread in [none, some(Tenths(0))] {
        var own = from_friday(truth)
        own.write(own.first + 1, [unread, unread, Tenths(truth[1..4].sum())])
        for fix in propose(own, around, []) { expect fix.apply_to(edit own) }
        expect own == from_friday(truth)
      }
    }
  }
}

// In one run of zeros, the farmer may have written the first fall a day early and read the last a
// day late. Those between were typed as 0, and one is larger than the last.
test "only the falls that were lost become blanks, whatever happened to the others in their run" (
  early: WideFall?,
  lost: [WideFall; 2],
  late: WideFall?,
) {
  (first, last) = (early else 0, late else 0)
  around = from_friday([0, first, 0, lost[0], last + lost[1], last, 0].map(mm => mm * 10))
  own = from_friday([first, 0, 0, 0, 0, 0, last].map(mm => mm * 10))
  expect propose(own, around, []) == [Repair.restore_blanks(own.first + 3, [true, true])]
}

test "a Saturday that was read is left alone" {
  expect repaired("0 0 0 0 1 9 0 12", "0 0 0 0 1 10 5 5") == days("0 0 0 0 1 9 6 6")
  expect repaired("0 0 0 0 1 0 _ 12", "0 0 0 0 1 1 5 5") == days("0 0 0 0 1 0 6 6")
}

test "a Monday with only its own rain isn't spread" {
  expect kinds("0 0 0 0 1 _ _ 11", "0 0 0 0 1 4 4 10") == []
  expect kinds("0 0 0 0 1 0 0 11", "0 0 0 0 1 10 0 10") == [:blanks_as_zero]
  expect kinds("0 0 0 0 1 0 0 11", "0 0 0 0 1 0 0 10") == []
}

test "a blank weekend is only proposed as dry if Monday and the neighbours both say so" {
  expect repaired("0 0 0 0 1 _ _ 11", "0 0 0 0 1 0 0 10") == days("0 0 0 0 1 0 0 11")
  expect repaired("0 0 0 0 1 _ _ 0.5", "0 0 0 0 1 0 0 0") == days("0 0 0 0 1 0 0 0.5")
  expect kinds("0 0 0 0 1 _ _ 0", "0 0 0 0 1 8 0 0") == []
  expect kinds("0 0 0 0 1 _ _ 40", "0 0 0 0 1 0 0 0") == []
  expect kinds("0 0 0 0 1 _ _ 0", "0 0 0 0 1 _ 0 0") == []
}

test "the end of a longer gap isn't taken for a weekend" {
  expect kinds("0 0 _ _ _ _ _ 20", "0 0 5 0 1 10 5 5") == []
  expect kinds("_ _ _ _ _ _ _ 20", "0 0 0 0 0 10 5 5") == []
}

const showers = "0 0 8 0 0 15 3 0 0 20 0 0 6 0 0 9 0 0"

test "readings that are a day late or early are moved, and the day that they leave is missing" {
  late = "0 0 0 8 0 0 15 3 0 0 20 0 0 6 0 0 9 0"
  expect kinds(late, showers) == [:dated_a_day_late]
  expect repaired(late, showers) == days("0 0 8 0 0 15 3 0 0 20 0 0 6 0 0 9 _ 0")

  early = "0 8 0 0 15 3 0 0 20 0 0 6 0 0 9 0 0 0"
  expect kinds(early, showers) == [:dated_a_day_early]
  expect repaired(early, showers) == days("0 _ 8 0 0 15 3 0 0 20 0 0 6 0 0 9 0 0")
}

test "only the stretch that's shifted is moved" {
  right = "0 30 0 0 25 0 0"
  expect repaired(
    "{right} 0 0 0 8 0 0 15 3 0 0 20 0 0 6 0 0 9 0 {right}",
    "{right} {showers} {right}",
  ) == days("{right} 0 0 8 0 0 15 3 0 0 20 0 0 6 0 0 9 _ 0 {right}")
}

test "three wet days aren't enough to show a shift" {
  expect kinds("0 0 8 0 9 0 7 0", "0 8 0 9 0 7 0 0") == []
}

// In each, the wet spell is a day out, but it can't move, since the day beside it has rain too.
test "wet days that stay where they are aren't evidence for moving others" {
  expect kinds("4 4 4 30 3 25 2 40 0 0.5 0 0", "4 4 30 3 25 2 40 0 0.5 0 0 0") == []
  expect kinds("0 0 0 0 0 40 2 25 3 30 3 3", "0 4 0 0 0 0 40 2 25 3 30 3") == []
}

test "wet Sundays that are read on Monday aren't a shift" {
  expect kinds("0 {"0 0 0 0 0 0 10 ".repeat(5)}", "0 {"0 0 0 0 0 10 0 ".repeat(5)}")
    == List.filled(5, Kind.weekend_total)
}

test "a shift isn't blamed on a gauge that agrees with one of its two neighbours" {
  (right, late) = (days(showers), days("0 {showers}"))
  expect propose(right, nearby.consensus([right, late], right.first, right.end()), []) == []
}

fn decided(fix: Repair, verdict: Verdict) -> Decision {
  Decision { repair: fix, verdict, by: "olive", at: Moment.epoch() }
}

test "what the owner has decided isn't proposed again" {
  (own, around) = (days("0 0 1 0 0"), days("9 0 1 9 0"))
  proposed = propose(own, around, [])
  expect proposed.size == 2
  expect propose(own, around, [decided(proposed[0], :rejected)]) == proposed[1..]
}

test "any readings give repairs that can all be made together" (pairs: List<(Reading, Reading)>) {
  own = Record { first: monday, days: pairs.map(pair => pair.0) }
  var readings = copy own
  for fix in propose(own, Record { first: monday, days: pairs.map(pair => pair.1) }, []) {
    expect fix.fits(own) and fix.apply_to(edit readings) and fix.after != fix.before
  }
}

// A few weeks of a gauge and its neighbours, with long runs of zeros, unread weekends, and amounts
// that often tie.
fn untidy_weeks(edit rng: random.Rng) -> (Record, Record) {
  amounts: [Reading] = [none, 10, 25, 49, 50, 51, 100, 120, 150, 200, 240, 360]
  (first, size) = (monday + rng.below(7), 4 + rng.below(24))
  var own = Record {}, around = Record {}
  for day in first..first + size {
    own.write(day, [if rng.chance(0.7) { 0 } else { amounts[rng.below(amounts.size)] }])
    around.write(day, [if rng.chance(0.5) { 0 } else { amounts[rng.below(amounts.size)] }])
    if record.is_monday(day) and day - 2 > first and rng.chance(0.7) {
      if rng.chance(0.4) { around.write(day - 2, [0, 0, 0]) }
      unread: Reading = if rng.chance(0.5) { 0 } else { none }
      total = Tenths(around.between(day - 2 - rng.below(2), day + 1).sum(rain => Int(rain else 0)))
      own.write(day - 2, [if rng.chance(0.2) { 0 } else { unread }, unread, total])
    }
  }

  (own, around)
}

// What follows is NOTES.md's rule for blanks, a day at a time.

fn end_of_zeros(own: Record, day: Int) -> Int {
  if own.on(day) == some(0) { end_of_zeros(own, day + 1) } else { day }
}

fn is_on_the_day_before(own: Record, around: Record, day: Int) -> Bool {
  (some(read), some(usual)) = (own.on(day - 1), around.on(day - 1)) else return false
  (Int(read) - Int(usual)) * 2 >= Int(around.on(day) else 0)
}

fn is_in_the_next_wet_reading(own: Record, around: Record, day: Int) -> Bool {
  end = end_of_zeros(own, day)
  wait = own.between(end, own.end()).find_where(rain => (rain else 0) > 0) else return false
  wet = end + wait
  if around.between(end, wet + 1).has(none) { return false }
  extra = Int(own.on(wet) else 0) - around.between(end, wet + 1).sum(rain => Int(rain else 0))
  extra * 2 >= around.between(day, end).sum(rain => Int(rain else 0))
}

// In `as_read`, each accepted weekend total is blank days, with the whole total on Monday. The
// `waiting` days are in a proposed shift that shares a day with one of those.
fn plain_blanks(own: Record, as_read: Record, around: Record, waiting: [Int]) -> List<Repair> {
  blanks = List.filled_by(own.days.size, at => own.first + at).filter(day => {
    as_read.on(day) == some(0)
      and (around.on(day) else 0) >= 50
      and not waiting.has(day)
      and not is_on_the_day_before(own, around, day)
      and not is_in_the_next_wet_reading(as_read, around, day)
  })

  blanks.chunks_by(day => end_of_zeros(as_read, day)).map(run => {
    size = run[run.size - 1] + 1 - run[0]
    Repair.restore_blanks(run[0], List.filled_by(size, at => run.has(run[0] + at)))
  })
}

fn share_a_day(a: Repair, b: Repair) -> Bool { a.first < b.end() and b.first < a.end() }

test "each zero is proposed as a blank exactly when its own rain doesn't show up" (seed: Int) {
  var rng = random.new(seed)
  for _ in 0..200 {
    (uploaded, around) = untidy_weeks(edit rng)
    var own = copy uploaded, as_read = copy uploaded, decisions = List<Decision>()
    loop {
      proposed = propose(own, around, decisions)
      others = proposed.filter(fix => fix.kind is not :blanks_as_zero)
      waiting = others
        .filter(fix => fix.kind is not :weekend_total)
        .filter(
          shift => decisions.any(made => made.is_in_effect() and share_a_day(shift, made.repair))
        )
        .flat_map(shift => shift.days())
      expect proposed.filter(fix => fix.kind is :blanks_as_zero)
        == plain_blanks(own, as_read, around, waiting)
          .filter(fix => not others.any(other => share_a_day(fix, other)))

      // The owner decides on the next weekend total, and an upload may then withdraw that.
      spread = proposed.first_where(fix => fix.kind is :weekend_total) else break
      verdict: Verdict = if rng.chance(0.8) { :accepted } else { :rejected }
      decision = Decision { ..decided(spread, verdict), is_withdrawn: rng.chance(0.2) }
      decisions.push(decision)
      if verdict is :accepted and not decision.is_withdrawn {
        expect spread.apply_to(edit own)
        as_read.write(spread.first, List.filled<Reading>(spread.before.size - 1, none))
      }
    }
  }
}

// Nothing is read from Thursday to Sunday, and all of that rain is in Monday's reading.
test "rain that was read on Monday is never proposed as lost, before or after it's spread" (
  weekdays: [Fall; 2],
  weekend: [WideFall; 3],
  is_blank: Bool,
) {
  weather = [1, weekdays[0], weekdays[1], weekend[0], weekend[1], weekend[2]].map(mm => mm * 10)
  around = Record { first: monday + 2, days: weather.map<Reading>(rain => Tenths(rain)) }
  unread: Reading = if is_blank { none } else { 0 }
  var own = Record {
    first: around.first,
    days: [10, 0, 0, unread, unread, Tenths(weather[1..].sum())],
  }

  proposed = propose(own, around, [])
  for fix in proposed { expect fix.kind is :weekend_total and fix.apply_to(edit own) }
  expect propose(own, around, proposed.map(fix => decided(fix, :accepted))) == []
}

// What's proposed for a record that starts on a Friday, once these repairs are accepted in turn.
fn proposed_after(uploaded: Str, accepted: [Repair], around: Str) -> List<Repair> {
  var own = Record { ..days(uploaded), first: monday + 4 }
  for fix in accepted { expect fix.apply_to(edit own) }
  decisions = accepted.map(fix => decided(fix, :accepted))
  propose(own, Record { ..days(around), first: own.first }, decisions)
}

test "an accepted weekend total is taken with the later repairs that were made on its days" {
  saturday = monday + 5
  blanked = [
    Repair.spread(saturday, [none, none], 0, [0, 0, 1]),
    Repair.restore_blanks(saturday + 2, [true]),
  ]
  expect proposed_after("1 _ _ 0 0", blanked, "1 9 0 9 9")
    == [Repair.restore_blanks(saturday + 3, [true])]

  // Friday's rain is still in the total, which now has Tuesday's reading in it too.
  shifted = [
    Repair.spread(saturday, [none, none], 300, [1, 1, 0]),
    Repair.move_earlier(saturday + 2, [0, 100]),
  ]
  expect proposed_after("0 _ _ 30 10", shifted, "20 5 5 10 0") == []
  expect proposed_after("0 _ _ 30 10", shifted, "20 15 15 10 0")
    == [Repair.restore_blanks(saturday - 1, [true])]

  flooded = [
    Repair.spread(saturday, [none, none], 9_000, [1, 1, 0]),
    Repair.move_earlier(saturday + 2, [0, 9_000]),
  ]
  expect proposed_after("0 _ _ 900 900", flooded, "20 400 400 900 0") == []
}

fn Repair.blanks_day(self, day: Int) -> Bool {
  @kind is :blanks_as_zero and @after.get(day - @first) is some(none)
}

// Each day that was proposed as a blank still is, unless another repair has come up on that blank.
fn keeps_blanks(earlier: [Repair], later: [Repair]) -> Bool {
  earlier.all(blank => {
    later.any(other => other.kind is not :blanks_as_zero and share_a_day(blank, other))
      or blank.days().all(day => not blank.blanks_day(day) or later.any(fix => fix.blanks_day(day)))
  })
}

test "a proposed blank outlasts a weekend total, in any weather from Friday to Wednesday" {
  weekend = each("_ _", "0 0", "0 _")
  (on_monday, on_wednesday) = (each(0, 10, 40), each(0, 12, 24))
  uploaded = Record { ..days("0 {weekend} {on_monday} 0 {on_wednesday}"), first: monday + 4 }
  for choice in 0..3.pow(6) {
    around = from_friday(List.filled_by(6, at => choice / 3.pow(at) % 3 * 100))
    proposed = propose(uploaded, around, [])
    spread = proposed.first_where(fix => fix.kind is :weekend_total) else continue
    var own = copy uploaded
    expect spread.apply_to(edit own)
    expect keeps_blanks(proposed, propose(own, around, [decided(spread, :accepted)]))
  }
}

test "a proposed blank outlasts a weekend total, whatever was decided before" (seed: Int) {
  var rng = random.new(seed)
  for _ in 0..200 {
    (uploaded, around) = untidy_weeks(edit rng)
    var own = uploaded, decisions = List<Decision>(), proposed = propose(own, around, [])
    while not proposed.is_empty() {
      fix = proposed[rng.below(proposed.size)]
      verdict: Verdict = if rng.chance(0.8) { :accepted } else { :rejected }
      decisions.push(decided(fix, verdict))
      if verdict is :accepted { expect fix.apply_to(edit own) }
      next = propose(own, around, decisions)
      if fix.kind is :weekend_total and verdict is :accepted { expect keeps_blanks(proposed, next) }
      proposed = next
    }
  }
}

// For the week on one side of an unread weekend, the farm's dates are a day out. On the other side
// it has zeros. It has the neighbours' weather, which is wetter each day of the weekend, or drier.
test "a proposed blank outlasts a weekend total at either end of a shift" (seed: Int) {
  var rng = random.new(seed)
  for _ in 0..200 {
    step = if rng.chance(0.5) { 1 } else { -1 }
    var weather = List.filled_by(17, _ => if rng.chance(0.4) { 20 + rng.below(300) } else { 0 })
    for at in 7..=11 {
      weather[at] = 20 + rng.below(40) + 40 * (2 + step * (at - 9)).pow(2)
    }

    around = Record { first: monday - 3, days: weather.map<Reading>(rain => Tenths(rain)) }
    var own = Record {
      first: around.first,
      days: List.filled_by<Reading>(17, at => {
        if (at - 9) * step > 1 { 0 } else { around.on(around.first + at + step) }
      }),
    }

    unread: Reading = if rng.chance(0.5) { 0 } else { none }
    total = Tenths(own.days[8..=10].sum(rain => Int(rain else 0)))
    own.write(monday + 5, [unread, unread, total])
    proposed = propose(own, around, [])
    spread = proposed.first_where(fix => fix.kind is :weekend_total) else continue
    expect spread.apply_to(edit own)
    expect keeps_blanks(proposed, propose(own, around, [decided(spread, :accepted)]))
  }
}

// Once it's spread, the weekend is evidence of a shift, and no longer explains Tuesday's zero.
test "a blank is still proposed when a spread brings up a shift that stops short of it" {
  var own = days("0 0 30 0 2 _ _ 28 0 0 0 0 0 0")
  around = days("0 0 0 30 0 2 4 8 20 0 0 10 0 0")
  proposed = propose(own, around, [])
  expect proposed.map(fix => fix.kind) == [:weekend_total, :blanks_as_zero]

  expect proposed[0].apply_to(edit own)
  next = propose(own, around, [decided(proposed[0], :accepted)])
  expect next[0].kind is :dated_a_day_early and next[1..] == proposed[1..]
}

// Made-up weather for four gauges, with wet and dry spells. Each gauge has its own exposure,
// catches its own share of each storm, and misses some showers.
fn district(seed: Int, size: Size) -> List<Record> {
  var rng = random.new(seed), is_wet = false
  storms = List.filled_by(size, _ => {
    is_wet = rng.chance(if is_wet { 0.55 } else { 0.25 })
    if is_wet { -80.0 * (1.0 - rng.float()).ln() } else { 0.0 }
  })

  [1.0, 0.8, 1.3, 1.1].map(exposure => Record {
    first: monday,
    days: storms.map<Reading>(storm => {
      caught = if storm < 30.0 and rng.chance(0.3) {
        0.0
      } else {
        storm * exposure * (0.3 * rng.normal()).exp()
      }

      Tenths.of(caught.to_int_clamped(0, 9_000))
    }),
  })
}

fn proposed_in(gauges: [Record], own: Record) -> List<Repair> {
  propose(own, nearby.consensus(gauges[1..], own.first - 1, own.end() + 1), [])
}

test "thirty years of sound readings get no shift, and few other proposals" {
  gauges = district(each(0..5), 30 * 365)
  proposed = proposed_in(gauges, gauges[0])
  expect proposed.all(fix => fix.kind is :weekend_total | :blanks_as_zero)
  expect proposed.size <= 15
}

test "two months of shifted dates are found in noisy weather" {
  gauges = district(each(0..10), 365)
  (step, kind) = each((-1, Kind.dated_a_day_late), (1, Kind.dated_a_day_early))
  var own = copy gauges[0]
  own.write(100, gauges[0].between(100 + step, 160 + step))
  found = proposed_in(gauges, own).filter(fix => fix.kind is :dated_a_day_late | :dated_a_day_early)
  expect found.size == 1 and found[0].kind == kind
  expect found[0].first >= 90 and found[0].end() <= 170 and found[0].before.size >= 35
}

// Each shift is judged as the owner sees it, by its own days. Short stretches often begin or end in
// a wet spell.
test "every shift is borne out by the readings that it moves" {
  gauges = district(each(0..20), 730)
  (step, kind) = each((-1, Kind.dated_a_day_late), (1, Kind.dated_a_day_early))
  var own = copy gauges[0]
  for first in 30..700 by 60 {
    own.write(first, gauges[0].between(first + step, first + step + 25))
  }

  around = nearby.consensus(gauges[1..], own.first - 1, own.end() + 1)
  found = propose(own, around, []).filter(fix => fix.kind == kind)
  expect found.size >= 4
  for fix in found {
    moved = fix.days().filter(day => fix.first <= day + step < fix.end())
    as_dated = moved.map(day => mismatch(own.on(day), around.on(day)))
    if_moved = moved.map(day => mismatch(own.on(day), around.on(day + step)))
    expect if_moved.sum() * 2 <= as_dated.sum()

    is_clear = List.filled_by(moved.size, at => {
      own.on(moved[at]) is some(rain) and rain >= 20 and if_moved[at] * 2 < as_dated[at]
    })

    expect is_clear.count(it => it) >= 4
  }
}

// The whole record is a day out, and its neighbours' go on past both of its ends.
test "no repair reaches past a record's ends, on whatever days those fall" {
  gauges = district(each(0..3), 200)
  step = each(-1, 1)
  for first in 10..100 {
    own = Record { first, days: gauges[0].between(first + step, first + step + 90) }
    found = proposed_in(gauges, own)
    expect found.any(fix => fix.kind is :dated_a_day_late | :dated_a_day_early)
    expect found.all(fix => own.first <= fix.first and fix.end() <= own.end())
  }
}

fn mismatch(own: Reading, around: Reading) -> Int {
  (some(a), some(b)) = (own, around) else panic("a district has no missing days")
  ((Int(a) * 10).isqrt() - (Int(b) * 10).isqrt()).abs()
}

test "a farmer who never reads the gauge at weekends gets most of that rain back on its day" {
  gauges = district(each(0..5), 7 * 150 + 1)
  var own = copy gauges[0]
  unread: Reading = each(none, some(0))
  for saturday in monday + 5..own.end() by 7 {
    total = own.between(saturday, saturday + 3).sum(reading => Int(reading else 0))
    own.write(saturday, [unread, unread, Tenths(total)])
  }

  var readings = copy own
  for fix in proposed_in(gauges, own) { expect fix.apply_to(edit readings) }
  expect misplaced(readings, gauges[0]) * 4 < misplaced(own, gauges[0])
}

fn misplaced(readings: Record, truth: Record) -> Int {
  var total = 0
  for day in truth.first..truth.end() {
    total += (Int(readings.on(day) else 0) - Int(truth.on(day) else 0)).abs()
  }

  total
}
