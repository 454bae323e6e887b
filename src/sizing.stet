// Chooses a tank for a household.
import ./coverage
import ./record { Record, Tenths }
import ./tank { Household, Litres }

// The sizes that the installer sells, from the smallest up.
pub data Stock { sizes: List<Litres> = [] } where sizes.is_sorted()

// A record, made ready to run many tanks through.
pub type Rainfall { pub readonly rain: List<Tenths>, pub readonly covers_every_month: Bool }

// A missing day is left out, so it neither fills the tank nor drains it.
pub fn Rainfall.of(readings: Record) -> Rainfall {
  claim result.rain == recorded_rain(readings)
  claim result.covers_every_month == coverage.is_enough(readings)

  Rainfall { rain: readings.recorded(), covers_every_month: coverage.covers_every_month(readings) }
}

// The worst that the missing days could have been. This is only shown beside a recommendation,
// under its own name, so that a reader can see how much the gaps matter.
pub fn Rainfall.if_missing_were_dry(readings: Record) -> Rainfall {
  claim result.rain == rain_if_dry(readings)
  claim result.covers_every_month == coverage.is_enough(readings)

  Rainfall {
    rain: readings.days.map(reading => reading else 0),
    covers_every_month: coverage.covers_every_month(readings),
  }
}

pub type Recommendation = tank(Litres) | no_size_is_enough | too_few_readings

// The rule that the customer relies on. It's said of the record itself, with none of the code.
pub spec fn is_right(
  answer: Recommendation,
  home: Household,
  readings: Record,
  stock: Stock,
) -> Bool {
  is_choice(answer, home, recorded_rain(readings), coverage.is_enough(readings), stock)
}

// The rule leaves no choice.
pub proof fn one_answer(
  a: Recommendation,
  b: Recommendation,
  home: Household,
  readings: Record,
  stock: Stock,
) {
  about is_right(a, home, readings, stock), is_right(b, home, readings, stock)
  claim if is_right(a, home, readings, stock) and is_right(b, home, readings, stock) { a == b }
}

pub spec fn recorded_rain(readings: Record) -> [Tenths] {
  readings.days.filter_map(reading => reading)
}

pub spec fn rain_if_dry(readings: Record) -> [Tenths] {
  readings.days.map(reading => reading else 0)
}

pub spec fn is_choice(
  answer: Recommendation,
  home: Household,
  rain: [Tenths],
  has_enough_readings: Bool,
  stock: Stock,
) -> Bool {
  match answer {
    :too_few_readings => not has_enough_readings
    :no_size_is_enough => has_enough_readings
      and every size in stock.sizes { not tank.meets_limit(home, size, rain) }
    :tank(chosen) => has_enough_readings
      and stock.sizes.has(chosen)
      and tank.meets_limit(home, chosen, rain)
      and every size in stock.sizes { size >= chosen or not tank.meets_limit(home, size, rain) }
  }
}

// `likely` only makes the search faster: if it's the answer, two runs confirm that.
pub fn recommend(
  home: Household,
  rainfall: Rainfall,
  stock: Stock,
  likely: Recommendation? = none,
) -> Recommendation {
  claim is_choice(result, home, rainfall.rain, rainfall.covers_every_month, stock)

  if not rainfall.covers_every_month { return :too_few_readings }
  (sizes, rain) = (stock.sizes[..], rainfall.rain[..])
  guess = match likely {
    some(:tank(litres)) => sizes.find(litres)
    some(:no_size_is_enough) => some(sizes.size)
    some(:too_few_readings) | none => none
  }

  var low = 0, high = sizes.size
  while low < high {
    invariant every at in 0..low { not tank.meets_limit(home, sizes[at], rain) }
    invariant high == sizes.size or tank.meets_limit(home, sizes[high], rain)

    middle = if guess is some(near) and low <= near <= high {
      min(near, high - 1)
    } else {
      (low + high) / 2
    }

    if tank.worst_year(home, sizes[middle], rain) <= home.max_empty_days {
      high = middle
    } else {
      prove every at in 0..middle + 1 { not tank.meets_limit(home, sizes[at], rain) } by {
        tank.larger_meets_limit(home, sizes[at], sizes[middle], rain)
      }

      low = middle + 1
    }
  }

  :tank(sizes.get(low) else return :no_size_is_enough)
}

pub fn Recommendation.litres(self) -> Litres? {
  if self is :tank(litres) { litres } else { none }
}

// A recommendation, with how much of the record it rests on.
pub data Advice {
  recommendation: Recommendation,
  recorded_days: Int,
  missing_days: Int,
  if_missing_were_dry: Recommendation,
}

pub spec fn is_sound(advice: Advice, home: Household, readings: Record, stock: Stock) -> Bool {
  is_right(advice.recommendation, home, readings, stock)
    and advice.recorded_days == readings.days.count(reading => reading is not none)
    and advice.missing_days == readings.days.count(reading => reading is none)
    and is_choice(
      advice.if_missing_were_dry,
      home,
      rain_if_dry(readings),
      coverage.is_enough(readings),
      stock,
    )
}

pub fn advise(home: Household, readings: Record, stock: Stock) -> Advice {
  claim is_sound(result, home, readings, stock)

  rainfall = Rainfall.of(readings)
  Advice {
    recommendation: recommend(home, rainfall, stock),
    recorded_days: rainfall.rain.size,
    missing_days: readings.missing_days(),
    if_missing_were_dry: recommend(home, Rainfall.if_missing_were_dry(readings), stock),
  }
}

// This weather agrees with every reading, and has any rain at all on the missing days.
pub spec fn could_have_fallen(rain: [Tenths], readings: Record) -> Bool {
  rain.size == readings.days.size
    and every at, reading in readings.days { reading is none or reading == some(rain[at]) }
}

// A recommended tank meets the limit whatever really fell on the missing days.
pub proof fn recommended_tank_is_safe(
  litres: Litres,
  home: Household,
  readings: Record,
  stock: Stock,
  truth: [Tenths],
) {
  require is_right(:tank(litres), home, readings, stock), could_have_fallen(truth, readings)
  claim tank.meets_limit(home, litres, truth)

  tank.wetter_meets_limit(home, litres, rain_if_dry(readings), truth)
}

// Each smaller size misses the limit in some weather that could have fallen.
pub proof fn no_smaller_tank_is_sure(
  litres: Litres,
  home: Household,
  readings: Record,
  stock: Stock,
) {
  require is_right(:tank(litres), home, readings, stock)
  claim could_have_fallen(rain_if_dry(readings), readings)
  claim every size in stock.sizes {
    size >= litres or not tank.meets_limit(home, size, rain_if_dry(readings))
  }
}

// Whatever really fell on the missing days, a household with the size that's shown for dry ones
// would have stayed within its limit.
pub proof fn size_if_dry_is_safe(
  advice: Advice,
  home: Household,
  readings: Record,
  stock: Stock,
  truth: [Tenths],
) {
  require is_sound(advice, home, readings, stock), could_have_fallen(truth, readings)
  claim if advice.if_missing_were_dry is :tank(litres) { tank.meets_limit(home, litres, truth) }

  if advice.if_missing_were_dry is :tank(litres) {
    tank.wetter_meets_limit(home, litres, rain_if_dry(readings), truth)
  }
}
