// Runs a household's tank through a gauge's readings, a day at a time. Water is counted in whole
// milliliters, which is exact: a tenth of a millimeter on a hundredth of a square meter is one.
import ./record { Tenths }

pub type Litres = Int where 1 <= it <= 10_000_000
pub type SquareMeters = Decimal(2)
pub type RoofArea = SquareMeters where 0 < it <= 100_000, "must be above 0, and at most 100000"
pub type DaysInAYear = Int where 0 <= it <= 365

pub data Household { roof_m2: RoofArea, daily_litres: Litres, max_empty_days: DaysInAYear }

const year = 365

// Whether a tank of this size stays within the limit on empty days, in every 365 readings in a row.
// An earlier run through the first `lead_in` of them gives the level that it starts at.
pub fn is_enough(home: Household, litres: Litres, rain: [Tenths], lead_in: Int) -> Bool {
  require 0 <= lead_in <= rain.size
  claim result == meets_limit(home, litres, rain, lead_in)

  (roof, capacity, use) = (home.roof_m2.units, litres * 1000, home.daily_litres * 1000)

  // The earlier run starts from empty, so all the water in the tank fell on the roof.
  var level = 0
  for day, tenths in rain[..lead_in] {
    invariant level == level_after(home, litres, 0, rain, day)

    level = max(min(level + roof * Int(tenths), capacity) - use, 0)
  }

  var empty_before = List.filled(rain.size + 1, 0)
  for day, tenths in rain {
    invariant level
      == level_after(home, litres, starting_level(home, litres, rain, lead_in), rain, day)
    invariant every end in 0..day + 1 {
      empty_before[end] == empty_days(home, litres, rain, lead_in, end)
    }

    invariant every end in 0..day + 1 {
      empty_days_in_year(home, litres, rain, lead_in, end) <= home.max_empty_days
    }

    water = min(level + roof * Int(tenths), capacity)
    level = max(water - use, 0)
    empty_before[day + 1] = empty_before[day] + Int(water < use)
    in_year = empty_before[day + 1] - empty_before[max(day + 1 - year, 0)]
    if in_year > home.max_empty_days { return false }
  }

  true
}

// What follows says the same for the prover, and is never run.

// The day's rain comes in, and what doesn't fit spills before any is used.
spec fn topped_up(home: Household, litres: Int, level: Int, tenths: Int) -> Int {
  min(level + home.roof_m2.units * tenths, litres * 1000)
}

spec fn level_after(home: Household, litres: Int, start: Int, rain: [Tenths], days: Int) -> Int {
  if days <= 0 or days > rain.size { return start }
  before = level_after(home, litres, start, rain, days - 1)
  max(topped_up(home, litres, before, rain[days - 1]) - home.daily_litres * 1000, 0)
}

spec fn starting_level(home: Household, litres: Int, rain: [Tenths], lead_in: Int) -> Int {
  level_after(home, litres, 0, rain, lead_in)
}

// How many of the first days are empty, which is when the household can't have all that it uses.
spec fn empty_days(home: Household, litres: Int, rain: [Tenths], lead_in: Int, days: Int) -> Int {
  if days <= 0 or days > rain.size { return 0 }
  before = level_after(home, litres, starting_level(home, litres, rain, lead_in), rain, days - 1)
  is_empty = topped_up(home, litres, before, rain[days - 1]) < home.daily_litres * 1000
  empty_days(home, litres, rain, lead_in, days - 1) + Int(is_empty)
}

pub spec fn empty_days_in_year(
  home: Household,
  litres: Int,
  rain: [Tenths],
  lead_in: Int,
  end: Int,
) -> Int {
  empty_days(home, litres, rain, lead_in, end)
    - empty_days(home, litres, rain, lead_in, max(end - 365, 0))
}

pub spec fn meets_limit(home: Household, litres: Int, rain: [Tenths], lead_in: Int) -> Bool {
  every end in 0..rain.size + 1 {
    empty_days_in_year(home, litres, rain, lead_in, end) <= home.max_empty_days
  }
}

// A larger tank is never worse, which is what lets a search skip sizes.
pub proof fn larger_meets_limit(
  home: Household,
  small: Int,
  large: Int,
  rain: [Tenths],
  lead_in: Int,
) {
  require small <= large
  claim if meets_limit(home, small, rain, lead_in) { meets_limit(home, large, rain, lead_in) }

  prove every end in 0..rain.size + 1 {
    empty_days_in_year(home, large, rain, lead_in, end)
      <= empty_days_in_year(home, small, rain, lead_in, end)
  } by {
    larger_is_empty_less(home, small, large, rain, lead_in, max(end - 365, 0), end)
  }
}

proof fn larger_is_empty_less(
  home: Household,
  small: Int,
  large: Int,
  rain: [Tenths],
  lead_in: Int,
  first: Int,
  end: Int,
) {
  require small <= large, 0 <= first <= end <= rain.size
  claim empty_days(home, large, rain, lead_in, end) - empty_days(home, large, rain, lead_in, first)
    <= empty_days(home, small, rain, lead_in, end) - empty_days(home, small, rain, lead_in, first)

  if first < end {
    larger_is_empty_less(home, small, large, rain, lead_in, first, end - 1)
    fuller_stays_fuller(home, small, large, 0, 0, rain, lead_in)
    fuller_stays_fuller(
      home,
      small,
      large,
      starting_level(home, small, rain, lead_in),
      starting_level(home, large, rain, lead_in),
      rain,
      end - 1,
    )
  }
}

proof fn fuller_stays_fuller(
  home: Household,
  small: Int,
  large: Int,
  low: Int,
  high: Int,
  rain: [Tenths],
  days: Int,
) {
  require small <= large, low <= high
  claim level_after(home, small, low, rain, days) <= level_after(home, large, high, rain, days)

  if days > 0 {
    fuller_stays_fuller(home, small, large, low, high, rain, days - 1)
  }
}

// More rain is never worse.
pub proof fn wetter_meets_limit(
  home: Household,
  litres: Int,
  drier: [Tenths],
  wetter: [Tenths],
  lead_in: Int,
) {
  require drier.size == wetter.size, every day, tenths in drier { tenths <= wetter[day] }
  claim if meets_limit(home, litres, drier, lead_in) { meets_limit(home, litres, wetter, lead_in) }

  prove every end in 0..drier.size + 1 {
    empty_days_in_year(home, litres, wetter, lead_in, end)
      <= empty_days_in_year(home, litres, drier, lead_in, end)
  } by {
    wetter_is_empty_less(home, litres, drier, wetter, lead_in, max(end - 365, 0), end)
  }
}

proof fn wetter_is_empty_less(
  home: Household,
  litres: Int,
  drier: [Tenths],
  wetter: [Tenths],
  lead_in: Int,
  first: Int,
  end: Int,
) {
  require drier.size == wetter.size, every day, tenths in drier { tenths <= wetter[day] }
  require 0 <= first <= end <= drier.size
  claim empty_days(home, litres, wetter, lead_in, end)
      - empty_days(home, litres, wetter, lead_in, first)
    <= empty_days(home, litres, drier, lead_in, end)
      - empty_days(home, litres, drier, lead_in, first)

  if first < end {
    wetter_is_empty_less(home, litres, drier, wetter, lead_in, first, end - 1)
    wetter_stays_fuller(home, litres, 0, 0, drier, wetter, lead_in)
    (low, high) =
      (starting_level(home, litres, drier, lead_in), starting_level(home, litres, wetter, lead_in))
    wetter_stays_fuller(home, litres, low, high, drier, wetter, end - 1)
  }
}

proof fn wetter_stays_fuller(
  home: Household,
  litres: Int,
  low: Int,
  high: Int,
  drier: [Tenths],
  wetter: [Tenths],
  days: Int,
) {
  require drier.size == wetter.size, every day, tenths in drier { tenths <= wetter[day] }
  require low <= high
  claim level_after(home, litres, low, drier, days) <= level_after(home, litres, high, wetter, days)

  if 0 < days <= drier.size {
    wetter_stays_fuller(home, litres, low, high, drier, wetter, days - 1)
  }
}

// However large the tank, it can't go without an empty day unless, over the days of the earlier
// run, the roof caught all that was used.
pub proof fn no_water_from_nowhere(home: Household, litres: Litres, rain: [Tenths], lead_in: Int) {
  require 0 <= lead_in <= rain.size
  claim if home.max_empty_days == 0 and meets_limit(home, litres, rain, lead_in) {
    home.roof_m2.units * rain[..lead_in].sum() >= home.daily_litres * 1000 * lead_in
  }

  if home.max_empty_days == 0 and meets_limit(home, litres, rain, lead_in) {
    water_adds_up(home, litres, rain, lead_in, lead_in)
    fuller_stays_fuller(
      home,
      litres,
      litres,
      0,
      starting_level(home, litres, rain, lead_in),
      rain,
      lead_in,
    )
  }
}

proof fn water_adds_up(home: Household, litres: Int, rain: [Tenths], lead_in: Int, days: Int) {
  require home.max_empty_days == 0, meets_limit(home, litres, rain, lead_in), 0 <= days <= rain.size
  decreases days

  spec start = starting_level(home, litres, rain, lead_in)
  claim empty_days(home, litres, rain, lead_in, days) == 0
  claim level_after(home, litres, start, rain, days) + home.daily_litres * 1000 * days
    <= start + home.roof_m2.units * rain[..days].sum()

  if days > 0 {
    water_adds_up(home, litres, rain, lead_in, days - 1)
    water_adds_up(home, litres, rain, lead_in, max(days - 365, 0))
  }
}
