import random
import ../history { Change, Verdict }
import ../inspection
import ../offer
import ../place { Place }
import ../preview { Baseline }
import ../record { Tenths }
import ../repair { Repair }
import ../sizing { Recommendation, Stock }
import ../state { Estimates, Gauge, Quote }
import ../tank { Household }

const first_day = 20_000
const record_days = 500

type Fault = none_at_all | late | early | zeros | blank_weekends
type Step = send(fault: Fault, start: u8, days: u8) | decide(verdict: Verdict, which: u8)

fn weather() -> Record {
  var rng = random.new(7)
  Record {
    first: first_day,
    days: List.filled_by<Reading>(
      record_days,
      _ => Tenths(if rng.chance(0.3) { rng.below(300) } else { 0 }),
    ),
  }
}

fn file_with(fault: Fault, first: Int, days: Size) -> List<Entry> {
  truth = weather()
  List.filled_by(days, at => {
    day = first + at
    reading: Reading = match fault {
      :none_at_all => truth.on(day)
      :late => truth.on(day - 1)
      :early => truth.on(day + 1)
      :zeros => 0
      :blank_weekends if record.is_monday(day) =>
        Tenths(truth.between(day - 2, day + 1).sum(rain => Int(rain else 0)))
      :blank_weekends => if record.date_of(day).weekday() >= 6 { none } else { truth.on(day) }
    }

    Entry { day, reading }
  })
}

const limits = [0, 3, 10]

fn district() -> State {
  var state = State { stock: Stock { sizes: List.filled_by(100, at => 200 * (at + 1)) } }
  for gauge in ["farm", "north", "south"] {
    state.gauges.put(gauge, Gauge {
      name: gauge,
      place: Place { latitude: -39.5, longitude: 176.8 },
    })

    state.records.put(gauge, weather())
  }

  for limit in limits {
    state.quotes.put("{limit}", Quote {
      customer: "Hemi",
      gauge: "farm",
      home: Household { roof_m2: 100, daily_litres: 250, max_empty_days: limit },
    })
  }

  state
}

fn recommendations(state: State) -> Map<Text, Recommendation> {
  Map.of(
    state.quotes.all().to_list(),
    ((id, quote)) => (
      id,
      sizing.advise(quote.home, state.weather("farm"), state.stock).recommendation,
    ),
  )
}

fn total(readings: Record) -> Int { readings.without_missing_days().sum(rain => Int(rain)) }

test "through any uploads and decisions, no rain is lost and every preview comes true" (
  steps: [Step; 12],
) {
  var state = district()
  for step in steps {
    match step {
      :send(fault, start, days) => {
        file = file_with(fault, first_day + Int(start), Int(days) + 20)
        var by_staff = copy state
        report = take_in(edit state, "farm", file, true, owner_role)

        // Staff can send any file that the owner can, unless it undoes a repair.
        if report.repairs_undone > 0 {
          expect take_in(edit by_staff, "farm", file, true, 0) fails error.Error { status: 403, .. }
        } else {
          expect take_in(edit by_staff, "farm", file, true, 0) == report
        }
      }
      :decide(verdict, which) => {
        found = inspection.inspect(state, "farm")
        if found.proposals.is_empty() { continue }
        proposal = found.proposals[Int(which) % found.proposals.size]

        var expected = recommendations(state)
        for change in Baseline(state, "farm", found.readings).changes_if_repaired([proposal]) {
          expect expected.get(change.quote) == change.before
          if verdict is :accepted { expected[change.quote] = change.after }
        }

        state.decisions.insert(("farm", state.decisions.size()), Decision {
          repair: proposal,
          verdict,
          by: "olive",
          at: Moment.epoch(),
        })

        expect recommendations(state) == expected
        expect not inspection.inspect(state, "farm").proposals.has(proposal)
      }
    }

    expect total(state.repaired("farm")) == total(state.uploaded("farm"))
  }
}

type EstimateStep =
  | upload(start: u8, cells: [u8; 6])
  | accept_repair(which: u8)
  | accept_offer
  | take_back

// Makes an edit, which has to change just these recommendations.
fn expect_changes(edit state: State, changes: [Change], make_edit: fn(edit State)) {
  var expected = recommendations(state)
  for change in changes {
    expect expected.get(change.quote) == change.before and change.after != change.before
    expected[change.quote] = change.after
  }

  make_edit(edit state)
  expect recommendations(state) == expected
}

fn without_estimates(state: State) -> State {
  var bare = copy state
  bare.estimates.clear()
  bare
}

// The farm is away for three days in every nine, and has a false zero after some of those. The
// uploads all fall among them, so they often alter a gap that has estimates.
fn district_with_gaps() -> State {
  var state = district(), readings = weather()
  for at in 0..14 {
    readings.write(first_day + 9 * at + 1, [none, none, none])
    if at % 2 == 0 { readings.write(first_day + 9 * at + 4, [0]) }
  }

  state.records.put("farm", readings)
  state
}

test "through any uploads, repairs and estimates, previews come true and no estimate is a reading" (
  steps: [EstimateStep; 10],
) {
  var state = district_with_gaps()
  for step in steps {
    found = inspection.inspect(state, "farm")
    baseline = Baseline(state, "farm", found.readings)
    match step {
      :upload(start, cells) => {
        file = List.filled_by(cells.size, at => Entry {
          day: first_day + Int(start) / 2 + at,
          reading: if cells[at] % 3 == 0 { none } else { Tenths(cells[at] - 1) },
        })

        var unestimated = without_estimates(state)
        expect take_in(edit state, "farm", file, true, owner_role)
          == take_in(edit unestimated, "farm", file, true, owner_role)
      }
      :accept_repair(which) => {
        if found.proposals.is_empty() { continue }
        repair = found.proposals[Int(which) % found.proposals.size]
        decision = Decision { repair, verdict: :accepted, by: "olive", at: Moment.epoch() }
        expect_changes(edit state, baseline.changes_if_repaired([repair]), later => {
          later.decisions.insert(("farm", later.decisions.size()), decision)
        })
      }
      :accept_offer => {
        gaps = offer.for_gaps(found.readings, found.nearby, found.proposals) else continue
        expect_changes(edit state, baseline.changes_if_estimated(gaps), later => {
          later.estimates.put("farm", Estimates { gaps, by: "olive", at: Moment.epoch() })
        })

        expect state.advice_for(state.quotes.all().values()[0]).estimated_days
          == gaps.sum(gap => gap.amounts.count(amount => amount is not none))
      }
      :take_back => expect_changes(edit state, baseline.changes_if_estimated([]), later => {
        later.estimates.remove("farm")
      })
    }

    // Proposals and offers are worked out from an inspection alone.
    bare = without_estimates(state)
    for gauge in ["farm", "north"] {
      expect inspection.inspect(state, gauge) == inspection.inspect(bare, gauge)
    }
  }
}

// What the owner would do by hand: accept each in turn, unless the quotes would then differ.
fn accepted_by_hand(take state: State, proposals: [Repair]) -> List<Repair> {
  var accepted = List<Repair>(), kept = state
  for repair in proposals {
    var tried = copy kept
    decision = Decision { repair, verdict: :accepted, by: "olive", at: Moment.epoch() }
    tried.decisions.insert(("farm", tried.decisions.size()), decision)
    if recommendations(tried) == recommendations(kept) {
      accepted.push(repair)
      kept = tried
    }
  }

  accepted
}

test "the routine weekend totals are those that the owner would accept one at a time" (
  files: [(Fault, u8); 2],
  start: u8,
  has_estimates: Bool,
) {
  var state = district_with_gaps()
  early = inspection.inspect(state, "farm")
  if has_estimates and offer.for_gaps(early.readings, early.nearby, early.proposals) is some(gaps) {
    state.estimates.put("farm", Estimates { gaps, by: "olive", at: Moment.epoch() })
  }

  unread = file_with(:blank_weekends, first_day + Int(start), 240)
  _ = take_in(edit state, "farm", unread, true, owner_role)
  for (fault, at) in files {
    _ = take_in(edit state, "farm", file_with(fault, first_day + Int(at), 30), true, owner_role)
  }

  found = inspection.inspect(state, "farm")
  weekends = found.proposals.filter(proposal => proposal.kind is :weekend_total)
  routine = Baseline(state, "farm", found.readings).routine_among(weekends)
  expect routine == accepted_by_hand(state, weekends)
}
