// The three ways of repairing a record. This is the only module that can make a Repair, and
// detect.stet decides where one is called for.
import server/store
import ./record { Reading, Record, Tenths }

pub type Kind = dated_a_day_late | dated_a_day_early | weekend_total | blanks_as_zero

// Replaces the readings `before`, from the day `first` on, with `after`.
pub type Repair {
  pub readonly kind: Kind,
  pub readonly first: Int,
  pub readonly before: List<Reading>,
  pub readonly after: List<Reading>,
}
  claim @after.size == @before.size
  // No repair adds or loses rain.
  claim @after.sum(reading => Int(reading else 0)) == @before.sum(reading => Int(reading else 0))

pub Repair is store.Row, Equal

// The day after the last.
pub fn Repair.end(self) -> Int { @first + @before.size }

pub fn Repair.days(self) -> List<Int> {
  claim result.size == @before.size
  claim every day in @first..@first + @before.size { result[day - @first] == day }

  List.filled_by(@before.size, at => @first + at)
}

pub spec fn Repair.is_within(self, readings: Record) -> Bool {
  readings.first <= @first and @first + @before.size <= readings.first + readings.days.size
}

// True of a missing day too, which makes it the test for "no rain would be lost", and not for
// "dry".
pub fn holds_no_rain(reading: Reading) -> Bool { reading is none or reading == some(0) }

// Shares out a total that was read on the last of these days, in proportion to the weights.
pub fn Repair.spread(first: Int, unread: [Reading], total: Tenths, weights: [Tenths]) -> Repair {
  require unread.all(reading => holds_no_rain(reading))
  require weights.size == unread.size + 1, weights.any(weight => weight > 0)
  claim result.after.sum(reading => Int(reading else 0)) == total
  claim every at, share in result.after {
    share is not none and (weights[at] > 0 or share == some(0))
  }

  whole = weights.sum(weight => Int(weight))
  var after = List<Reading>(), carry = 0
  for at, weight in weights {
    invariant 0 <= carry < whole and after.size == at
    invariant after.sum(reading => Int(reading else 0)) * whole + carry
      == total * weights[..at].sum(each => Int(each))

    // What's rounded off one day is carried to the next, so that no tenth is lost.
    due = Int(total) * Int(weight) + carry
    after.push(Tenths(due / whole))
    carry = due % whole
  }

  var before = copy unread
  before.push(total)
  Repair { kind: :weekend_total, first, before, after }
}

// Moves each reading to the day before. Nobody knows what fell on the last day, so it's now
// missing.
pub fn Repair.move_earlier(first: Int, before: [Reading]) -> Repair {
  require before.size > 0 and holds_no_rain(before[0])
  claim result.after == before[1..] + [none]

  var after = copy before[1..]
  after.push(none)
  Repair { kind: :dated_a_day_late, first, before, after }
}

// Moves each reading to the day after, which leaves the first day missing.
pub fn Repair.move_later(first: Int, before: [Reading]) -> Repair {
  require before.size > 0 and holds_no_rain(before[before.size - 1])
  claim result.after == [none] + before[..before.size - 1]

  var after: List<Reading> = [none]
  after.extend(before[..before.size - 1])
  Repair { kind: :dated_a_day_early, first, before, after }
}

// Turns some of a run of zeros back into missing days. It doesn't guess what fell on them.
pub fn Repair.restore_blanks(first: Int, was_blank: [Bool]) -> Repair {
  claim every at, reading in result.after { (reading is none) == was_blank[at] }

  before = List.filled<Reading>(was_blank.size, 0)
  after = was_blank.map<Reading>(is_blank => if is_blank { none } else { 0 })
  Repair { kind: :blanks_as_zero, first, before, after }
}

// Whether the record still has the readings that this was made for.
pub fn Repair.fits(self, readings: Record) -> Bool { readings.between(@first, @end()) == @before }

// Returns false, and changes nothing, if the repair doesn't fit.
pub fn Repair.apply_to(self, edit readings: Record) -> Bool {
  claim result
    == every at, reading in @before { record.reading_on(old readings, @first + at) == reading }
  claim every day: Int {
    record.reading_on(readings, day)
      == if result and @first <= day < @first + @after.size {
        @after[day - @first]
      } else {
        record.reading_on(old readings, day)
      }
  }

  claim if result {
    record.span_of(readings) == record.span_of(old readings).widened(@first, @after.size)
  } else {
    readings == old readings
  }

  claim record.total_rain(readings) == record.total_rain(old readings)

  if not @fits(readings) { return false }
  readings.write(@first, @after)
  true
}
