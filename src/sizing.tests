import bytes
import random
import time
import ./estimate { Gap }
import ./record { Reading }

const cottage = Household { roof_m2: 100, daily_litres: 100, max_empty_days: 0 }
const stock = Stock { sizes: [500, 1_000, 2_000, 5_000] }
const new_year = time.Date { year: 2025, month: 1, day: 1 }.day_number()

fn as_read(readings: Record) -> Weather { Weather(readings, []) }

fn gaps_left_out(readings: Record) -> Rainfall {
  Rainfall.if_missing_were_left_out(as_read(readings))
}

// A wet year, except for some days from 1 March.
fn wet_year_with(days: Size, reading: Reading) -> Record {
  var readings = Record { first: new_year, days: List.filled<Reading>(365, 500) }
  readings.write(new_year + 59, List.filled<Reading>(days, reading))
  readings
}

test "the smallest size that lasts the drought is chosen" {
  expect size_for(cottage, gaps_left_out(wet_year_with(9, 0)), stock) == :tank(1_000)
  expect size_for(cottage, gaps_left_out(wet_year_with(10, 0)), stock) == :tank(2_000)
  expect size_for(
    Household { ..cottage, max_empty_days: 1 },
    gaps_left_out(wet_year_with(10, 0)),
    stock,
  ) == :tank(1_000)
}

test "a likely answer, right or wrong, doesn't alter the choice" {
  likely: Recommendation = each(
    :tank(500),
    :tank(700),
    :tank(1_000),
    :tank(2_000),
    :tank(5_000),
    :no_size_is_enough,
    :too_few_readings,
    :too_many_missing_days,
  )
  expect size_for(cottage, gaps_left_out(wet_year_with(10, 0)), stock, likely) == :tank(2_000)
}

test "the largest size isn't recommended if it isn't enough" {
  expect size_for(cottage, gaps_left_out(wet_year_with(50, 0)), stock) == :no_size_is_enough
  expect size_for(cottage, gaps_left_out(wet_year_with(0, 0)), Stock {}) == :no_size_is_enough
}

test "missing days aren't a drought, except in the figure that says so" {
  gappy = wet_year_with(11, none)
  expect size_for(cottage, gaps_left_out(gappy), stock) == :tank(500)
  expect size_for(cottage, Rainfall.if_missing_were_dry(as_read(gappy)), stock) == :tank(2_000)
}

// The limit is on 365 recorded days, so a gap brings the droughts on each side of it closer.
test "the size if missing days were dry can be the smaller, when a gap joins two droughts" {
  var readings = Record { first: new_year, days: List.filled<Reading>(730, 500) }
  readings.write(new_year + 59, List.filled<Reading>(10, 0))
  readings.write(new_year + 429, List.filled<Reading>(10, 0))
  for gap in 0..15 { readings.write(new_year + 100 + 10 * gap, [none]) }
  expect advise(Household { ..cottage, max_empty_days: 1 }, as_read(readings), stock) == Advice {
    recommendation: :tank(1_000),
    recorded_days: 715,
    missing_days: 15,
    if_missing_were_left_out: :tank(2_000),
    if_missing_were_dry: :tank(1_000),
  }
}

test "a month with 19 readings is too few" {
  expect size_for(cottage, gaps_left_out(wet_year_with(12, none)), stock) == :too_few_readings
  expect size_for(cottage, gaps_left_out(Record {}), stock) == :too_few_readings
}

test "too few readings come before too many missing days" {
  expect advise(cottage, as_read(wet_year_with(11, none)), stock).recommendation
    == :too_many_missing_days
  expect advise(cottage, as_read(wet_year_with(12, none)), stock).recommendation
    == :too_few_readings
}

// The same year, with those days missing and then estimated as this.
fn estimated_as(amounts: List<Reading>) -> Weather {
  gap = Gap { first: new_year + 59, amounts, next_reading: 500 }
  Weather(wet_year_with(amounts.size, none), [gap])
}

test "both sizes count an estimate as rain, and it's neither a recorded day nor a missing one" {
  expect advise(cottage, estimated_as(List.filled<Reading>(9, 0) + [none, none]), stock) == Advice {
    recommendation: :too_many_missing_days,
    recorded_days: 354,
    missing_days: 2,
    estimated_days: 9,
    if_missing_were_left_out: :tank(1_000),
    if_missing_were_dry: :tank(2_000),
  }

  expect advise(cottage, estimated_as(List.filled<Reading>(11, 10)), stock).recommendation
    == :tank(500)
}

test "estimates don't count toward a month's 20 readings" {
  advice = advise(cottage, estimated_as(List.filled<Reading>(12, 10)), stock)
  expect advice.recommendation == :too_few_readings and advice.estimated_days == 12
  expect advice.if_missing_were_left_out == :too_few_readings
}

test "a quote that was closed with one size for its gaps keeps its advice" {
  var row = List<u8>()
  bytes.write_row(
    AdviceV1 {
      recommendation: :tank(20_000),
      recorded_days: 784,
      missing_days: 312,
      if_missing_were_dry: :tank(25_000),
    },
    edit row,
  )
  expect bytes.read_row<Advice>(row) == Advice {
    recommendation: :tank(20_000),
    recorded_days: 784,
    missing_days: 312,
    if_missing_were_left_out: :tank(20_000),
    if_missing_were_dry: :tank(25_000),
  }
}

// Advice, as it was saved before there were estimates.
data UnestimatedAdvice {
  recommendation: Recommendation,
  recorded_days: Int,
  missing_days: Int,
  if_missing_were_left_out: Recommendation,
  if_missing_were_dry: Recommendation,
}

UnestimatedAdvice is store.Row {
  version = 2

  fn upgrade(take _old: AdviceV1) -> UnestimatedAdvice { panic("this is only written") }
}

test "a quote that was closed before there were estimates has no estimated days" {
  var row = List<u8>()
  bytes.write_row(
    UnestimatedAdvice {
      recommendation: :too_many_missing_days,
      recorded_days: 784,
      missing_days: 312,
      if_missing_were_left_out: :tank(20_000),
      if_missing_were_dry: :tank(25_000),
    },
    edit row,
  )
  expect bytes.read_row<Advice>(row) == Advice {
    recommendation: :too_many_missing_days,
    recorded_days: 784,
    missing_days: 312,
    estimated_days: 0,
    if_missing_were_left_out: :tank(20_000),
    if_missing_were_dry: :tank(25_000),
  }
}

test "years of wet days, with the dry ones left blank, get no recommendation" {
  days = List.filled_by<Reading>(3_650, at => if at % 3 == 0 { 100 } else { none })
  expect size_for(cottage, gaps_left_out(Record { first: new_year - 3_650, days }), stock)
    == :too_few_readings
}

// The year ends with ten dry days, which run into the five that it began with. Going by the count
// of readings, and not their dates, the earlier run would go on into the next year's rain.
test "both sizes start from the same date, however many days are missing before it" {
  var readings = Record { first: new_year, days: List.filled<Reading>(400, 500) }
  readings.write(new_year, List.filled<Reading>(5, 0))
  readings.write(new_year + 100, List.filled<Reading>(3, none))
  readings.write(new_year + 355, List.filled<Reading>(10, 0))
  advice = advise(cottage, as_read(readings), Stock { sizes: [1_100, 1_500, 1_600] })
  expect advice.if_missing_were_left_out == :tank(1_600)
    and advice.if_missing_were_dry == :tank(1_600)
}

// Every year has the same two dry months, and one wet day fills the tank. Four years have a leap
// day, so the record has the longest drought that this weather can bring.
test "in the same weather each year, the size doesn't depend on when a record begins or ends" (
  seed: u32,
) {
  var rng = random.new(seed)
  (first, size) = (new_year - rng.below(1_461), 1_530 + rng.below(1_461))
  dry_from = 1 + rng.below(12)
  days = List.filled_by<Reading>(size, at => {
    if (record.date_of(first + at).month - dry_from).floor_mod(12) < 2 { 0 } else { 9_000 }
  })

  drought = days.chunks_by(day => day).map(run => run.count(day => day == some(0))).max() else 0
  every_size = Stock { sizes: List.filled_by(200, at => 100 * (at + 1)) }
  expect advise(cottage, as_read(Record { first, days }), every_size).recommendation
    == :tank(100 * (drought + 1))
}

// A plain version, written from NOTES.md, that tries every size. It counts in tenths of a litre.
// The days start on 1 January 2025, and the first 730 are their whole years.
fn plain_choice(days: [Reading], roof: Int, use: Int, limit: Int, sizes: [Int]) -> Int? {
  sizes
    .filter(size => {
      var level = 0, is_empty = List<Bool>()
      for run in 0..2 {
        for day in if run == 0 { days[..730] } else { days } {
          rain = day else continue
          level += Int(rain) * roof
          if level > size * 10 { level = size * 10 }
          level -= use * 10
          if run == 1 { is_empty.push(level < 0) }
          if level < 0 { level = 0 }
        }
      }

      var passes = true
      for first in 0..is_empty.size {
        if is_empty[first..].first_items(365).count(empty => empty) > limit { passes = false }
      }

      passes
    })
    .min()
}

fn Recommendation.litres(self) -> Litres? {
  if self is :tank(litres) { litres } else { none }
}

test "the choice agrees with a plain version" (seed: u32) {
  var rng = random.new(seed)
  days = List.filled_by<Reading>(800, _ => {
    if rng.chance(0.03) { none } else if rng.chance(0.7) { 0 } else { Tenths.of(rng.below(250)) }
  })

  (roof, use, limit) = (50 + rng.below(200), 100 + rng.below(600), rng.below(20))
  sizes: List<Litres> = [1_000, 3_000, 5_000, 10_000, 25_000]
  home = Household { roof_m2: tank.SquareMeters(roof), daily_litres: use, max_empty_days: limit }
  plain_sizes = sizes.map(size => Int(size))
  left_out = plain_choice(days, roof, use, limit, plain_sizes)
  if_dry = plain_choice(days.map<Reading>(day => day else 0), roof, use, limit, plain_sizes)

  advice = advise(home, as_read(Record { first: new_year, days }), Stock { sizes })
  expect advice.if_missing_were_left_out.litres() == left_out
  expect advice.if_missing_were_dry.litres() == if_dry
  expect advice.recommendation
    == if (if_dry else Int.max_value()) > (left_out else Int.max_value()) {
      :too_many_missing_days
    } else {
      advice.if_missing_were_dry
    }
}
