// Chooses a tank for a household.
import server/store
import ./coverage
import ./estimate { Weather }
import ./record { Record, Tenths }
import ./tank { Household, Litres }
import ./years

// The sizes that the installer sells, from the smallest up.
pub data Stock { sizes: List<Litres> = [] } where sizes.is_sorted()

// A record, made ready to run many tanks through. The first `lead_in` of its readings are its whole
// years, so a run through those ends in the season that the record begins in.
pub type Rainfall {
  pub readonly rain: List<Tenths>,
  pub readonly lead_in: Int,
  pub readonly covers_every_month: Bool,
}

// A missing day is left out, so it neither fills the tank nor drains it. An estimate counts as its
// day's rain, but not toward the readings that each month needs.
pub fn Rainfall.if_missing_were_left_out(weather: Weather) -> Rainfall {
  claim result.rain == rain_if_left_out(weather.filled)
    and result.lead_in == lead_in_if_left_out(weather.filled)
  claim result.covers_every_month == coverage.is_enough(weather.readings)

  filled = weather.filled
  Rainfall {
    rain: filled.without_missing_days(),
    lead_in: filled.days[..years.whole_days(filled)].count(reading => reading is not none),
    covers_every_month: coverage.covers_every_month(weather.readings),
  }
}

// The worst that the missing days could have been.
pub fn Rainfall.if_missing_were_dry(weather: Weather) -> Rainfall {
  claim result.rain == rain_if_dry(weather.filled)
    and result.lead_in == years.days_in_whole_years(weather.filled)
  claim result.covers_every_month == coverage.is_enough(weather.readings)

  Rainfall {
    rain: weather.filled.days.map(reading => reading else 0),
    lead_in: years.whole_days(weather.filled),
    covers_every_month: coverage.covers_every_month(weather.readings),
  }
}

pub type Recommendation =
  | tank(Litres)
  | no_size_is_enough
  | too_few_readings
  | too_many_missing_days

// The rule that the customer relies on. It's said of the weather itself, with none of the code.
pub spec fn is_right(
  answer: Recommendation,
  home: Household,
  weather: Weather,
  stock: Stock,
) -> Bool {
  if gaps_matter(home, weather, stock) {
    answer is :too_many_missing_days
  } else {
    is_size_if_dry(answer, home, weather, stock)
  }
}

// Some size would do if the missing days were left out, but not if they were dry.
spec fn gaps_matter(home: Household, weather: Weather, stock: Stock) -> Bool {
  filled = weather.filled
  coverage.is_enough(weather.readings) and any size in stock.sizes {
    tank.meets_limit(home, size, rain_if_left_out(filled), lead_in_if_left_out(filled))
      and not meets_limit_in(rain_if_dry(filled), home, size, filled)
  }
}

spec fn is_size_if_dry(
  answer: Recommendation,
  home: Household,
  weather: Weather,
  stock: Stock,
) -> Bool {
  is_choice(
    answer,
    home,
    rain_if_dry(weather.filled),
    years.days_in_whole_years(weather.filled),
    coverage.is_enough(weather.readings),
    stock,
  )
}

// The rule leaves no choice.
pub proof fn one_answer(
  a: Recommendation,
  b: Recommendation,
  home: Household,
  weather: Weather,
  stock: Stock,
) {
  about is_right(a, home, weather, stock), is_right(b, home, weather, stock)
  claim if is_right(a, home, weather, stock) and is_right(b, home, weather, stock) { a == b }
}

// These three are given a weather's `filled` record, so they count the estimates in use as rain.

pub spec fn rain_if_left_out(filled: Record) -> [Tenths] {
  filled.days.filter_map(reading => reading)
}

pub spec fn lead_in_if_left_out(filled: Record) -> Int {
  filled.days[..years.days_in_whole_years(filled)].count(reading => reading is not none)
}

pub spec fn rain_if_dry(filled: Record) -> [Tenths] { filled.days.map(reading => reading else 0) }

// Whether a tank meets the limit if this is the rain on each of the record's days.
pub spec fn meets_limit_in(rain: [Tenths], home: Household, litres: Int, readings: Record) -> Bool {
  tank.meets_limit(home, litres, rain, years.days_in_whole_years(readings))
}

pub spec fn is_choice(
  answer: Recommendation,
  home: Household,
  rain: [Tenths],
  lead_in: Int,
  has_enough_readings: Bool,
  stock: Stock,
) -> Bool {
  match answer {
    :too_few_readings => not has_enough_readings
    :too_many_missing_days => false
    :no_size_is_enough => has_enough_readings
      and every size in stock.sizes { not tank.meets_limit(home, size, rain, lead_in) }
    :tank(chosen) => has_enough_readings
      and stock.sizes.has(chosen)
      and tank.meets_limit(home, chosen, rain, lead_in)
      and every size in stock.sizes {
        size >= chosen or not tank.meets_limit(home, size, rain, lead_in)
      }
  }
}

// The smallest size that's enough for this rainfall.
// `likely` only makes the search faster: if it's the answer, two runs confirm that.
pub fn size_for(
  home: Household,
  rainfall: Rainfall,
  stock: Stock,
  likely: Recommendation? = none,
) -> Recommendation {
  claim is_choice(result, home, rainfall.rain, rainfall.lead_in, rainfall.covers_every_month, stock)

  if not rainfall.covers_every_month { return :too_few_readings }
  (sizes, rain, lead_in) = (stock.sizes[..], rainfall.rain[..], rainfall.lead_in)
  guess = match likely {
    some(:tank(litres)) => sizes.find(litres)
    some(:no_size_is_enough) => some(sizes.size)
    some(:too_few_readings | :too_many_missing_days) | none => none
  }

  var low = 0, high = sizes.size
  while low < high {
    invariant every at in 0..low { not tank.meets_limit(home, sizes[at], rain, lead_in) }
    invariant high == sizes.size or tank.meets_limit(home, sizes[high], rain, lead_in)

    middle = if guess is some(near) and low <= near <= high {
      min(near, high - 1)
    } else {
      (low + high) / 2
    }

    if tank.is_enough(home, sizes[middle], rain, lead_in) {
      high = middle
    } else {
      prove every at in 0..middle + 1 { not tank.meets_limit(home, sizes[at], rain, lead_in) } by {
        tank.larger_meets_limit(home, sizes[at], sizes[middle], rain, lead_in)
      }

      low = middle + 1
    }
  }

  :tank(sizes.get(low) else return :no_size_is_enough)
}

// Recommends the size if dry, unless it's larger than the size with the missing days left out. A
// preview asks this many times, so it runs just the next size down, and doesn't search for that
// one.
pub fn recommend(
  home: Household,
  if_dry: Recommendation,
  left_out: Rainfall,
  stock: Stock,
) -> Recommendation {
  claim every weather: Weather {
    if is_size_if_dry(if_dry, home, weather, stock)
        and left_out.rain == rain_if_left_out(weather.filled)
        and left_out.lead_in == lead_in_if_left_out(weather.filled) {
      is_right(result, home, weather, stock)
    }
  }

  if if_dry is :too_few_readings { return if_dry }
  smaller =
    stock.sizes.last_where(size => if_dry is not :tank(litres) or size < litres) else return if_dry
  if tank.is_enough(home, smaller, left_out.rain, left_out.lead_in) {
    return :too_many_missing_days
  }

  prove every size in stock.sizes {
    size > smaller or not tank.meets_limit(home, size, left_out.rain, left_out.lead_in)
  } by {
    if size <= smaller {
      tank.larger_meets_limit(home, size, smaller, left_out.rain, left_out.lead_in)
    }
  }

  if_dry
}

// A recommendation, with how much of the record it rests on.
pub data Advice {
  recommendation: Recommendation,
  recorded_days: Int,
  missing_days: Int,
  if_missing_were_left_out: Recommendation,
  if_missing_were_dry: Recommendation,
  estimated_days: Int = 0,
}

pub Advice is store.Row {
  version = 2

  fn upgrade(take old: AdviceV1) -> Advice {
    Advice {
      recommendation: old.recommendation,
      recorded_days: old.recorded_days,
      missing_days: old.missing_days,
      if_missing_were_left_out: old.recommendation,
      if_missing_were_dry: old.if_missing_were_dry,
    }
  }
}

// What older closed quotes were saved with. Its recommendation left the missing days out.
data AdviceV1 {
  recommendation: Recommendation,
  recorded_days: Int,
  missing_days: Int,
  if_missing_were_dry: Recommendation,
}

pub AdviceV1 is store.Row

pub spec fn is_sound(advice: Advice, home: Household, weather: Weather, stock: Stock) -> Bool {
  is_right(advice.recommendation, home, weather, stock)
    and advice.recorded_days == weather.readings.days.count(reading => reading is not none)
    and advice.missing_days == weather.filled.days.count(reading => reading is none)
    and advice.recorded_days + advice.estimated_days + advice.missing_days
      == weather.readings.days.size
    and is_size_if_dry(advice.if_missing_were_dry, home, weather, stock)
    and is_choice(
      advice.if_missing_were_left_out,
      home,
      rain_if_left_out(weather.filled),
      lead_in_if_left_out(weather.filled),
      coverage.is_enough(weather.readings),
      stock,
    )
}

pub fn advise(home: Household, weather: Weather, stock: Stock) -> Advice {
  claim is_sound(result, home, weather, stock)

  // The recommendation follows from the two sizes that are shown beside it.
  claim result.recommendation
    == if is_larger(result.if_missing_were_dry, result.if_missing_were_left_out) {
      :too_many_missing_days
    } else {
      result.if_missing_were_dry
    }

  left_out = Rainfall.if_missing_were_left_out(weather)
  if_dry = size_for(home, Rainfall.if_missing_were_dry(weather), stock)
  recorded_days = weather.readings.days.size - weather.readings.missing_days()
  Advice {
    recommendation: recommend(home, if_dry, left_out, stock),
    recorded_days,
    estimated_days: left_out.rain.size - recorded_days,
    missing_days: weather.filled.missing_days(),
    if_missing_were_left_out: size_for(home, left_out, stock),
    if_missing_were_dry: if_dry,
  }
}

spec fn is_larger(size: Recommendation, other: Recommendation) -> Bool {
  other is :tank(smaller)
    and (size is :no_size_is_enough or size is :tank(litres) and litres > smaller)
}

// This weather agrees with every reading, and has any rain at all on the missing days.
pub spec fn could_have_fallen(rain: [Tenths], readings: Record) -> Bool {
  rain.size == readings.days.size
    and every at, reading in readings.days { reading is none or reading == some(rain[at]) }
}

// A recommended tank meets the limit whatever really fell on the missing days, if the readings and
// the estimates in use are right.
pub proof fn recommended_tank_is_safe(
  litres: Litres,
  home: Household,
  weather: Weather,
  stock: Stock,
  truth: [Tenths],
) {
  require is_right(:tank(litres), home, weather, stock), could_have_fallen(truth, weather.filled)
  claim meets_limit_in(truth, home, litres, weather.filled)

  tank.wetter_meets_limit(
    home,
    litres,
    rain_if_dry(weather.filled),
    truth,
    years.days_in_whole_years(weather.filled),
  )
}

// Each smaller size misses the limit in some weather that could have fallen.
pub proof fn no_smaller_tank_is_sure(
  litres: Litres,
  home: Household,
  weather: Weather,
  stock: Stock,
) {
  require is_right(:tank(litres), home, weather, stock)
  claim could_have_fallen(rain_if_dry(weather.filled), weather.filled)
  claim every size in stock.sizes {
    size >= litres or not meets_limit_in(rain_if_dry(weather.filled), home, size, weather.filled)
  }
}

// Whatever really fell on the missing days, a household with the size that's shown for dry ones
// would have stayed within its limit.
pub proof fn size_if_dry_is_safe(
  advice: Advice,
  home: Household,
  weather: Weather,
  stock: Stock,
  truth: [Tenths],
) {
  require is_sound(advice, home, weather, stock), could_have_fallen(truth, weather.filled)
  claim if advice.if_missing_were_dry is :tank(litres) {
    meets_limit_in(truth, home, litres, weather.filled)
  }

  if advice.if_missing_were_dry is :tank(litres) {
    tank.wetter_meets_limit(
      home,
      litres,
      rain_if_dry(weather.filled),
      truth,
      years.days_in_whole_years(weather.filled),
    )
  }
}
