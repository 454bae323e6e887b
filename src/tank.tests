// Each millimeter on this roof is 100 L, which is a day's use.
const cottage = Household { roof_m2: 100, daily_litres: 100, max_empty_days: 0 }

fn dry(days: Size) -> List<Tenths> { List.filled<Tenths>(days, 0) }

fn storm() -> List<Tenths> { [9_000] }

// The most empty days that the tank has in a year, which is the lowest limit that it meets.
fn worst_year(home: Household, litres: Litres, rain: [Tenths], lead_in: Int) -> Int {
  for limit in 0..=365 {
    if is_enough(Household { ..home, max_empty_days: limit }, litres, rain, lead_in) {
      return limit
    }
  }

  panic("no year has more than 365 days")
}

fn run_twice(home: Household, litres: Litres, rain: [Tenths]) -> Int {
  worst_year(home, litres, rain, rain.size)
}

test "a day is empty if the tank is short of the day's use by any amount" {
  expect run_twice(cottage, 1_000, storm() + dry(9)) == 0
  expect run_twice(cottage, 999, storm() + dry(9)) == 1
  expect run_twice(cottage, 500, storm() + dry(9)) == 5
}

test "the tank starts with what the end of the record would leave in it" {
  expect run_twice(cottage, 1_000, dry(9) + storm()) == 0
  expect run_twice(cottage, 1_000_000, dry(30)) == 30
}

test "the days after the earlier run don't alter the starting level, but their empty days count" {
  expect worst_year(cottage, 1_000, dry(9) + storm() + dry(9), 10) == 0
  expect worst_year(cottage, 1_000, dry(9) + storm() + dry(12), 10) == 3
}

test "droughts are added together only if they're in the same 365 days" {
  drought = storm() + dry(10)
  wet = List.filled<Tenths>(344, 10)
  expect run_twice(cottage, 100, drought + wet + drought) == 20
  expect run_twice(cottage, 100, drought + wet + [10] + drought) == 19
  expect run_twice(cottage, 100, dry(1_000)) == 365
}

test "the largest roof, tank and storm don't overflow" {
  mansion = Household { roof_m2: 100_000, daily_litres: 10_000_000, max_empty_days: 0 }
  expect run_twice(mansion, 10_000_000, [9_989, 9_989, 0]) == 1
}
