// Weather and records for the tests of each kind of repair.
import random
import ../detect { propose }
import ../history { Decision, Verdict }
import ../nearby
import ../record { Millimeters, Reading, Record, Tenths }
import ../repair { Kind, Repair }

pub const monday = 4

// A record that starts on a Monday, in millimeters, with _ for a missing day.
pub fn days(text: Str) -> Record {
  Record { first: monday, days: text.words().map(word => reading_in(word)) }
}

fn reading_in(word: Str) -> Reading {
  if word == "_" { return none }
  Tenths((Millimeters.read(word) else panic("that's not an amount")).units)
}

pub type Fall = Int where 0 <= it <= 100  // in whole millimeters
pub type WideFall = Int where 5 <= it <= 100

// A record that starts on a Friday.
pub fn from_friday(rain: [Int]) -> Record {
  Record { first: monday + 4, days: rain.map<Reading>(tenths => Tenths(tenths)) }
}

// The gauge's readings once everything that's proposed is accepted.
pub fn repaired(own: Str, around: Str) -> Record {
  var readings = days(own)
  for fix in propose(days(own), days(around), []) { expect fix.apply_to(edit readings) }
  readings
}

pub fn kinds(own: Str, around: Str) -> List<Kind> {
  propose(days(own), days(around), []).map(fix => fix.kind)
}

pub fn decided(fix: Repair, verdict: Verdict) -> Decision {
  Decision { repair: fix, verdict, by: "olive", at: Moment.epoch() }
}

// Made-up weather for four gauges, with wet and dry spells. Each gauge has its own exposure,
// catches its own share of each storm, and misses some showers.
pub fn district(seed: Int, size: Size) -> List<Record> {
  var rng = random.new(seed), is_wet = false
  storms = List.filled_by(size, _ => {
    is_wet = rng.chance(if is_wet { 0.55 } else { 0.25 })
    if is_wet { -80.0 * (1.0 - rng.float()).ln() } else { 0.0 }
  })

  [1.0, 0.8, 1.3, 1.1].map(exposure => Record {
    first: monday,
    days: storms.map<Reading>(storm => {
      caught = if storm < 30.0 and rng.chance(0.3) {
        0.0
      } else {
        storm * exposure * (0.3 * rng.normal()).exp()
      }

      Tenths.of(caught.to_int_clamped(0, 9_000))
    }),
  })
}

pub fn proposed_in(gauges: [Record], own: Record) -> List<Repair> {
  propose(own, nearby.consensus(gauges[1..], own.first - 1, own.end() + 1), [])
}
