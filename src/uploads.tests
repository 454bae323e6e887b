import random
import ./history { Verdict }
import ./inspection
import ./place { Place }
import ./preview { Baseline }
import ./record { Tenths }
import ./sizing { Recommendation, Stock }
import ./state { Gauge, Quote }
import ./tank { Household }

const first_day = 20_000
const record_days = 500

type Fault = none_at_all | late | early | zeros | blank_weekends
type Step = send(fault: Fault, start: u8, days: u8) | decide(verdict: Verdict, which: u8)

fn weather() -> Record {
  var rng = random.new(7)
  Record {
    first: first_day,
    days: List.filled_by<Reading>(
      record_days,
      _ => Tenths(if rng.chance(0.3) { rng.below(300) } else { 0 }),
    ),
  }
}

fn file_with(fault: Fault, first: Int, days: Size) -> List<Entry> {
  truth = weather()
  List.filled_by(days, at => {
    day = first + at
    reading: Reading = match fault {
      :none_at_all => truth.on(day)
      :late => truth.on(day - 1)
      :early => truth.on(day + 1)
      :zeros => 0
      :blank_weekends if record.is_monday(day) =>
        Tenths(truth.between(day - 2, day + 1).sum(rain => Int(rain else 0)))
      :blank_weekends => if record.date_of(day).weekday() >= 6 { none } else { truth.on(day) }
    }

    Entry { day, reading }
  })
}

const limits = [0, 3, 10]

fn district() -> State {
  var state = State { stock: Stock { sizes: List.filled_by(100, at => 200 * (at + 1)) } }
  for gauge in ["farm", "north", "south"] {
    state.gauges.put(gauge, Gauge {
      name: gauge,
      place: Place { latitude: -39.5, longitude: 176.8 },
    })

    state.records.put(gauge, weather())
  }

  for limit in limits {
    state.quotes.put("{limit}", Quote {
      customer: "Hemi",
      gauge: "farm",
      home: Household { roof_m2: 100, daily_litres: 250, max_empty_days: limit },
    })
  }

  state
}

fn recommendations(state: State) -> Map<Text, Recommendation> {
  Map.of(
    state.quotes.all().to_list(),
    ((id, quote)) => (
      id,
      sizing.advise(quote.home, state.weather("farm"), state.stock).recommendation,
    ),
  )
}

fn total(readings: Record) -> Int { readings.recorded().sum(rain => Int(rain)) }

test "through any uploads and decisions, no rain is lost and every preview comes true" (
  steps: [Step; 12],
) {
  var state = district()
  for step in steps {
    match step {
      :send(fault, start, days) => {
        file = file_with(fault, first_day + Int(start), Int(days) + 20)
        var by_staff = copy state
        report = take_in(edit state, "farm", file, true, owner_role)

        // Staff can send any file that the owner can, unless it undoes a repair.
        if report.repairs_undone > 0 {
          expect take_in(edit by_staff, "farm", file, true, 0) fails error.Error { status: 403, .. }
        } else {
          expect take_in(edit by_staff, "farm", file, true, 0) == report
        }
      }
      :decide(verdict, which) => {
        found = inspection.inspect(state, "farm")
        if found.proposals.is_empty() { continue }
        proposal = found.proposals[Int(which) % found.proposals.size]

        var expected = recommendations(state)
        for change in Baseline(state, "farm", found.readings).changes_from([proposal]) {
          expect expected.get(change.quote) == change.before
          if verdict is :accepted { expected[change.quote] = change.after }
        }

        state.decisions.insert(("farm", state.decisions.size()), Decision {
          repair: proposal,
          verdict,
          by: "olive",
          at: Moment.epoch(),
        })

        expect recommendations(state) == expected
        expect not inspection.inspect(state, "farm").proposals.has(proposal)
      }
    }

    expect total(state.repaired("farm")) == total(state.uploaded("farm"))
  }
}
