// Sets up a scene. A test says how its case differs from the usual one, as in
// `set_up(owner, Case { farm: in_2020(6).on("2020-06-10", "0") })`.
import server/scenarios { TestClient }
import ./api { add_gauge, add_quote, Home, restock, upload }
import ./rain { dry_winter, in_2020, Rain }

// A farm at latitude -39.5, with its neighbours, the stocked sizes and the farm's open quotes.
pub data Case {
  farm: Rain = in_2020(6),
  nearby: Rain = in_2020(5),
  neighbours_at: List<F64> = [-39.49, -39.48],
  stock: List<Int> = [10_000, 15_000, 20_000, 25_000, 30_000, 50_000],
  quotes: List<Home> = [Home {}],
}

// The ids of what a case has added.
pub data District { farm: Text, neighbours: List<Text>, quotes: List<Text> }

pub fn District.quote(self) -> Text { @quotes[0] }

// Staff can set up a case that has no stock.
pub fn set_up(client: TestClient, case: Case) -> District {
  if not case.stock.is_empty() { expect restock(client, case.stock).status() == 200 }
  neighbours =
    case.neighbours_at.map(latitude => gauge_with(client, "Neighbour", latitude, case.nearby))
  farm = gauge_with(client, "Farm", -39.5, case.farm)
  District { farm, neighbours, quotes: case.quotes.map(home => add_quote(client, farm, home)) }
}

pub fn gauge_with(client: TestClient, name: Str, latitude: F64, rain: Rain) -> Text {
  gauge = add_gauge(client, name, latitude)
  expect upload(client, gauge, rain.rows()).status() == 200
  gauge
}

// Each millimeter on this roof is a day's use, so `dry_winter` takes a tank of 6,200 L.
pub const cottage = Home { roof_m2: 100, daily_litres: 100 }

pub const house = Home { daily_litres: 400 }
pub const relaxed_cottage = Home { ..cottage, max_empty_days: 30 }

// The neighbours had 20 mm on Saturday 28 June, and 10 mm on Wednesday 16 July. The farmer wrote
// the first on Monday, and has a zero for the second.
pub const two_faults = Case {
  farm: dry_winter.on("2025-06-28", "_ _ 20.1"),
  nearby: dry_winter.on("2025-06-28", "20").on("2025-07-16", "10"),
  neighbours_at: [-39.4, -39.7],
  stock: [],
  quotes: [],
}

// The query for that weekend's readings.
pub const that_weekend = "?from=2025-06-28&to=2025-06-30"

const june_falls = "10 0 0 20 0 0 0 15 0 0 30 0 0 0 12"

// The farm's dates are a day ahead of its neighbours', and its record ends on a wet day.
pub const a_day_early = Case {
  farm: Rain("2025-06-01", "2025-06-17", 0).on("2025-06-03", june_falls),
  nearby: Rain("2025-06-01", "2025-06-21", 0).on("2025-06-04", june_falls),
  stock: [],
  quotes: [],
}
