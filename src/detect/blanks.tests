import random
import ../detect { propose }
import ../history { Decision, Verdict }
import ../record { Reading }
import ./helpers { days, decided, Fall, from_friday, kinds, monday, repaired, WideFall }

test "zeros on the neighbours' wet days become missing, and the rest stay dry" {
  expect repaired("3 0 0 0 0 0 2", "3 0 12 1 5 0 2") == days("3 0 _ 0 _ 0 2")
  expect kinds("3 0 0 0 0 0 2", "3 0 12 1 5 0 2") == [:blanks_as_zero]
}

test "a zero is believed if the neighbours had only a shower, or can't say" {
  expect kinds("3 0 0 2", "3 4.9 _ 2") == []
}

test "a zero isn't a blank if its rain was written on the next day" {
  expect kinds("0 0 12 0", "0 12 0 0") == []
}

test "a zero isn't a blank if its rain was written after a missing day" {
  expect kinds("1 0 _ 12 0", "1 12 0 0 0") == []
}

test "a missing day's own rain doesn't explain the zero before it" {
  expect kinds("1 0 _ 20 0", "1 12 20 0 0") == [:blanks_as_zero]
  expect kinds("1 0 _ 20 0", "1 12 _ 0 0") == [:blanks_as_zero]
}

test "a large reading some days earlier doesn't explain a zero" {
  expect kinds("30 0 0 0 0", "5 0 0 12 0") == [:blanks_as_zero]
}

// The gauge isn't read for five days from a Tuesday. Each of those is written as a zero or left
// blank, and the neighbours had the same weather.
test "zeros are proposed as blanks when their rain was lost, and not when it was read late" (
  unread: [(u8, Bool); 5],
  on_sunday: u8,
) {
  weather: List<Tenths> = unread.map(((rain, _)) => Tenths(rain))
  written = unread.map<Reading>(((_, is_zero)) => if is_zero { 0 } else { none })
  around = Record {
    first: monday + 1,
    days: (weather + [Tenths(on_sunday) + 1]).map<Reading>(rain => rain),
  }

  for is_lost in [false, true] {
    read_late = if is_lost { 0 } else { weather.sum(rain => Int(rain)) }
    own = Record {
      first: monday + 1,
      days: written + [some(Tenths(read_late + Int(on_sunday) + 1))],
    }

    var readings = copy own
    for fix in propose(own, around, []) { expect fix.apply_to(edit readings) }
    for at, rain in weather {
      expect readings.days[at] == if is_lost and rain >= 50 { none } else { written[at] }
    }
  }
}

// In one run of zeros, the farmer may have written the first fall a day early and read the last a
// day late. Those between were typed as 0, and one is larger than the last.
test "only the falls that were lost become blanks, whatever happened to the others in their run" (
  early: WideFall?,
  lost: [WideFall; 2],
  late: WideFall?,
) {
  (first, last) = (early else 0, late else 0)
  around = from_friday([0, first, 0, lost[0], last + lost[1], last, 0].map(mm => mm * 10))
  own = from_friday([first, 0, 0, 0, 0, 0, last].map(mm => mm * 10))
  expect propose(own, around, []) == [Repair.restore_blanks(own.first + 3, [true, true])]
}

// A few weeks of a gauge and its neighbours, with long runs of zeros, unread weekends, and amounts
// that often tie.
fn untidy_weeks(edit rng: random.Rng) -> (Record, Record) {
  amounts: [Reading] = [none, 10, 25, 49, 50, 51, 100, 120, 150, 200, 240, 360]
  (first, size) = (monday + rng.below(7), 4 + rng.below(24))
  var own = Record {}, around = Record {}
  for day in first..first + size {
    own.write(day, [if rng.chance(0.7) { 0 } else { amounts[rng.below(amounts.size)] }])
    around.write(day, [if rng.chance(0.5) { 0 } else { amounts[rng.below(amounts.size)] }])
    if record.is_monday(day) and day - 2 > first and rng.chance(0.7) {
      if rng.chance(0.4) { around.write(day - 2, [0, 0, 0]) }
      unread: Reading = if rng.chance(0.5) { 0 } else { none }
      total = Tenths(around.between(day - 2 - rng.below(2), day + 1).sum(rain => Int(rain else 0)))
      own.write(day - 2, [if rng.chance(0.2) { 0 } else { unread }, unread, total])
    }
  }

  (own, around)
}

// What follows is NOTES.md's rule for blanks, a day at a time.

fn end_of_zeros(own: Record, day: Int) -> Int {
  if own.on(day) == some(0) { end_of_zeros(own, day + 1) } else { day }
}

fn is_on_the_day_before(own: Record, around: Record, day: Int) -> Bool {
  (some(read), some(usual)) = (own.on(day - 1), around.on(day - 1)) else return false
  (Int(read) - Int(usual)) * 2 >= Int(around.on(day) else 0)
}

fn is_in_the_next_wet_reading(own: Record, around: Record, day: Int) -> Bool {
  end = end_of_zeros(own, day)
  wait = own.between(end, own.end()).find_where(rain => (rain else 0) > 0) else return false
  wet = end + wait
  if around.between(end, wet + 1).has(none) { return false }
  extra = Int(own.on(wet) else 0) - around.between(end, wet + 1).sum(rain => Int(rain else 0))
  extra * 2 >= around.between(day, end).sum(rain => Int(rain else 0))
}

// In `as_read`, each accepted weekend total is blank days, with the whole total on Monday. The
// `waiting` days are in a proposed shift that shares a day with one of those.
fn plain_blanks(own: Record, as_read: Record, around: Record, waiting: [Int]) -> List<Repair> {
  blanks = List.filled_by(own.days.size, at => own.first + at).filter(day => {
    as_read.on(day) == some(0)
      and (around.on(day) else 0) >= 50
      and not waiting.has(day)
      and not is_on_the_day_before(own, around, day)
      and not is_in_the_next_wet_reading(as_read, around, day)
  })

  blanks.chunks_by(day => end_of_zeros(as_read, day)).map(run => {
    size = run[run.size - 1] + 1 - run[0]
    Repair.restore_blanks(run[0], List.filled_by(size, at => run.has(run[0] + at)))
  })
}

fn share_a_day(a: Repair, b: Repair) -> Bool { a.first < b.end() and b.first < a.end() }

test "each zero is proposed as a blank exactly when its own rain doesn't show up" (seed: Int) {
  var rng = random.new(seed)
  for _ in 0..200 {
    (uploaded, around) = untidy_weeks(edit rng)
    var own = copy uploaded, as_read = copy uploaded, decisions = List<Decision>()
    loop {
      proposed = propose(own, around, decisions)
      others = proposed.filter(fix => fix.kind is not :blanks_as_zero)
      waiting = others
        .filter(fix => fix.kind is not :weekend_total)
        .filter(
          shift => decisions.any(made => made.is_in_effect() and share_a_day(shift, made.repair))
        )
        .flat_map(shift => shift.days())
      expect proposed.filter(fix => fix.kind is :blanks_as_zero)
        == plain_blanks(own, as_read, around, waiting)
          .filter(fix => not others.any(other => share_a_day(fix, other)))

      // The owner decides on the next weekend total, and an upload may then withdraw that.
      spread = proposed.first_where(fix => fix.kind is :weekend_total) else break
      verdict: Verdict = if rng.chance(0.8) { :accepted } else { :rejected }
      decision = Decision { ..decided(spread, verdict), is_withdrawn: rng.chance(0.2) }
      decisions.push(decision)
      if verdict is :accepted and not decision.is_withdrawn {
        expect spread.apply_to(edit own)
        as_read.write(spread.first, List.filled<Reading>(spread.before.size - 1, none))
      }
    }
  }
}

// What follows is about blanks once a weekend total has been accepted.

// Nothing is read from Thursday to Sunday, and all of that rain is in Monday's reading.
test "rain that was read on Monday is never proposed as lost, before or after it's spread" (
  weekdays: [Fall; 2],
  weekend: [WideFall; 3],
  is_blank: Bool,
) {
  weather = [1, weekdays[0], weekdays[1], weekend[0], weekend[1], weekend[2]].map(mm => mm * 10)
  around = Record { first: monday + 2, days: weather.map<Reading>(rain => Tenths(rain)) }
  unread: Reading = if is_blank { none } else { 0 }
  var own = Record {
    first: around.first,
    days: [10, 0, 0, unread, unread, Tenths(weather[1..].sum())],
  }

  proposed = propose(own, around, [])
  for fix in proposed { expect fix.kind is :weekend_total and fix.apply_to(edit own) }
  expect propose(own, around, proposed.map(fix => decided(fix, :accepted))) == []
}

// What's proposed for a record that starts on a Friday, once these repairs are accepted in turn.
fn proposed_after(uploaded: Str, accepted: [Repair], around: Str) -> List<Repair> {
  var own = Record { ..days(uploaded), first: monday + 4 }
  for fix in accepted { expect fix.apply_to(edit own) }
  decisions = accepted.map(fix => decided(fix, :accepted))
  propose(own, Record { ..days(around), first: own.first }, decisions)
}

test "an accepted weekend total is taken with the later repairs that were made on its days" {
  saturday = monday + 5
  blanked = [
    Repair.spread(saturday, [none, none], 0, [0, 0, 1]),
    Repair.restore_blanks(saturday + 2, [true]),
  ]
  expect proposed_after("1 _ _ 0 0", blanked, "1 9 0 9 9")
    == [Repair.restore_blanks(saturday + 3, [true])]

  // Friday's rain is still in the total, which now has Tuesday's reading in it too.
  shifted = [
    Repair.spread(saturday, [none, none], 300, [1, 1, 0]),
    Repair.move_earlier(saturday + 2, [0, 100]),
  ]
  expect proposed_after("0 _ _ 30 10", shifted, "20 5 5 10 0") == []
  expect proposed_after("0 _ _ 30 10", shifted, "20 15 15 10 0")
    == [Repair.restore_blanks(saturday - 1, [true])]

  flooded = [
    Repair.spread(saturday, [none, none], 9_000, [1, 1, 0]),
    Repair.move_earlier(saturday + 2, [0, 9_000]),
  ]
  expect proposed_after("0 _ _ 900 900", flooded, "20 400 400 900 0") == []
}

fn Repair.blanks_day(self, day: Int) -> Bool {
  @kind is :blanks_as_zero and @after.get(day - @first) is some(none)
}

// Each day that was proposed as a blank still is, unless another repair has come up on that blank.
fn keeps_blanks(earlier: [Repair], later: [Repair]) -> Bool {
  earlier.all(blank => {
    later.any(other => other.kind is not :blanks_as_zero and share_a_day(blank, other))
      or blank.days().all(day => not blank.blanks_day(day) or later.any(fix => fix.blanks_day(day)))
  })
}

test "a proposed blank outlasts a weekend total, in any weather from Friday to Wednesday" {
  weekend = each("_ _", "0 0", "0 _")
  (on_monday, on_wednesday) = (each(0, 10, 40), each(0, 12, 24))
  uploaded = Record { ..days("0 {weekend} {on_monday} 0 {on_wednesday}"), first: monday + 4 }
  for choice in 0..3.pow(6) {
    around = from_friday(List.filled_by(6, at => choice / 3.pow(at) % 3 * 100))
    proposed = propose(uploaded, around, [])
    spread = proposed.first_where(fix => fix.kind is :weekend_total) else continue
    var own = copy uploaded
    expect spread.apply_to(edit own)
    expect keeps_blanks(proposed, propose(own, around, [decided(spread, :accepted)]))
  }
}

test "a proposed blank outlasts a weekend total, whatever was decided before" (seed: Int) {
  var rng = random.new(seed)
  for _ in 0..200 {
    (uploaded, around) = untidy_weeks(edit rng)
    var own = uploaded, decisions = List<Decision>(), proposed = propose(own, around, [])
    while not proposed.is_empty() {
      fix = proposed[rng.below(proposed.size)]
      verdict: Verdict = if rng.chance(0.8) { :accepted } else { :rejected }
      decisions.push(decided(fix, verdict))
      if verdict is :accepted { expect fix.apply_to(edit own) }
      next = propose(own, around, decisions)
      if fix.kind is :weekend_total and verdict is :accepted { expect keeps_blanks(proposed, next) }
      proposed = next
    }
  }
}

// For the week on one side of an unread weekend, the farm's dates are a day out. On the other side
// it has zeros. It has the neighbours' weather, which is wetter each day of the weekend, or drier.
test "a proposed blank outlasts a weekend total at either end of a shift" (seed: Int) {
  var rng = random.new(seed)
  for _ in 0..200 {
    step = if rng.chance(0.5) { 1 } else { -1 }
    var weather = List.filled_by(17, _ => if rng.chance(0.4) { 20 + rng.below(300) } else { 0 })
    for at in 7..=11 {
      weather[at] = 20 + rng.below(40) + 40 * (2 + step * (at - 9)).pow(2)
    }

    around = Record { first: monday - 3, days: weather.map<Reading>(rain => Tenths(rain)) }
    var own = Record {
      first: around.first,
      days: List.filled_by<Reading>(17, at => {
        if (at - 9) * step > 1 { 0 } else { around.on(around.first + at + step) }
      }),
    }

    unread: Reading = if rng.chance(0.5) { 0 } else { none }
    total = Tenths(own.days[8..=10].sum(rain => Int(rain else 0)))
    own.write(monday + 5, [unread, unread, total])
    proposed = propose(own, around, [])
    spread = proposed.first_where(fix => fix.kind is :weekend_total) else continue
    expect spread.apply_to(edit own)
    expect keeps_blanks(proposed, propose(own, around, [decided(spread, :accepted)]))
  }
}

// Once it's spread, the weekend is evidence of a shift, and no longer explains Tuesday's zero.
test "a blank is still proposed when a spread brings up a shift that stops short of it" {
  var own = days("0 0 30 0 2 _ _ 28 0 0 0 0 0 0")
  around = days("0 0 0 30 0 2 4 8 20 0 0 10 0 0")
  proposed = propose(own, around, [])
  expect proposed.map(fix => fix.kind) == [:weekend_total, :blanks_as_zero]

  expect proposed[0].apply_to(edit own)
  next = propose(own, around, [decided(proposed[0], :accepted)])
  expect next[0].kind is :dated_a_day_early and next[1..] == proposed[1..]
}
