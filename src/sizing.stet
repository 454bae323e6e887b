// Chooses a tank for a household.
import ./record { Record, Tenths }
import ./tank { Household, Litres }

// With fewer, a season may be left out, and a winter's readings would pass almost any tank.
const readings_needed_each_month = 20

// The sizes that the installer sells, from the smallest up.
pub data Stock { sizes: List<Litres> = [] } where sizes.is_sorted()

// A record, made ready to run many tanks through.
pub type Rainfall { pub readonly rain: List<Tenths>, pub readonly covers_every_month: Bool }

// A missing day is left out, so it neither fills the tank nor drains it.
pub fn Rainfall.of(readings: Record) -> Rainfall {
  claim result.rain == readings.days.filter_map(reading => reading)

  Rainfall { rain: readings.recorded(), covers_every_month: covers_every_month(readings) }
}

// The worst that the missing days could have been. This is only shown beside a recommendation,
// under its own name, so that a reader can see how much the gaps matter.
pub fn Rainfall.if_missing_were_dry(readings: Record) -> Rainfall {
  Rainfall {
    rain: readings.days.map(reading => reading else 0),
    covers_every_month: covers_every_month(readings),
  }
}

// A month's readings have to come from one year. Otherwise a farmer who leaves dry days blank would
// pass, given enough years, with a record in which it rains every day.
fn covers_every_month(readings: Record) -> Bool {
  var is_covered = [false; 12], in_month = 0
  for at, reading in readings.days {
    date = record.date_of(readings.first + at)
    if date.day == 1 { in_month = 0 }
    if reading is not none { in_month += 1 }
    if in_month >= readings_needed_each_month { is_covered[date.month - 1] = true }
  }

  not is_covered.has(false)
}

pub type Recommendation = tank(Litres) | no_size_is_enough | too_few_readings

// The rule that the customer relies on.
pub spec fn is_right(
  answer: Recommendation,
  home: Household,
  rainfall: Rainfall,
  stock: Stock,
) -> Bool {
  match answer {
    :too_few_readings => not rainfall.covers_every_month
    :no_size_is_enough => rainfall.covers_every_month
      and every size in stock.sizes { not tank.meets_limit(home, size, rainfall.rain) }
    :tank(chosen) => rainfall.covers_every_month
      and stock.sizes.has(chosen)
      and tank.meets_limit(home, chosen, rainfall.rain)
      and every size in stock.sizes {
        size >= chosen or not tank.meets_limit(home, size, rainfall.rain)
      }
  }
}

// `likely` only makes the search faster: if it's the answer, two runs confirm that.
pub fn recommend(
  home: Household,
  rainfall: Rainfall,
  stock: Stock,
  likely: Recommendation? = none,
) -> Recommendation {
  claim is_right(result, home, rainfall, stock)

  if not rainfall.covers_every_month { return :too_few_readings }
  (sizes, rain) = (stock.sizes[..], rainfall.rain[..])
  guess = match likely {
    some(:tank(litres)) => sizes.find(litres)
    some(:no_size_is_enough) => some(sizes.size)
    some(:too_few_readings) | none => none
  }

  var low = 0, high = sizes.size
  while low < high {
    invariant every at in 0..low { not tank.meets_limit(home, sizes[at], rain) }
    invariant high == sizes.size or tank.meets_limit(home, sizes[high], rain)

    middle = if guess is some(near) and low <= near <= high {
      min(near, high - 1)
    } else {
      (low + high) / 2
    }

    if tank.worst_year(home, sizes[middle], rain) <= home.max_empty_days {
      high = middle
    } else {
      prove every at in 0..middle + 1 { not tank.meets_limit(home, sizes[at], rain) } by {
        tank.larger_meets_limit(home, sizes[at], sizes[middle], rain)
      }

      low = middle + 1
    }
  }

  :tank(sizes.get(low) else return :no_size_is_enough)
}

pub fn Recommendation.litres(self) -> Litres? {
  if self is :tank(litres) { litres } else { none }
}

// A recommendation, with how much of the record it rests on.
pub data Advice {
  recommendation: Recommendation,
  recorded_days: Int,
  missing_days: Int,
  if_missing_were_dry: Recommendation,
}

pub fn advise(home: Household, readings: Record, stock: Stock) -> Advice {
  claim is_right(result.recommendation, home, Rainfall.of(readings), stock)
  claim result.missing_days == readings.days.count(reading => reading is none)

  rainfall = Rainfall.of(readings)
  Advice {
    recommendation: recommend(home, rainfall, stock),
    recorded_days: rainfall.rain.size,
    missing_days: readings.missing_days(),
    if_missing_were_dry: recommend(home, Rainfall.if_missing_were_dry(readings), stock),
  }
}
