// These tests break each rule in `State.rules` on purpose. The routes never do, so nothing else
// would notice if a rule were weakened or removed.
import ./repair { Repair }

const staff_role = 0

fn add_gauge(edit state: State, id: Str) {
  state.gauges.put(id, Gauge {
    name: "Top paddock",
    place: Place { latitude: -39.5, longitude: 176.8 },
  })
}

fn one_gauge() -> State {
  var state = State {}
  add_gauge(edit state, "g")
  state
}

// Returns whether the rules let someone with this role make this edit.
fn is_allowed(before: State, role: Int, make_edit: fn(edit State)) -> Bool {
  var after = copy before, tx = saved_state.fake_tx("ann", Moment.epoch(), role)
  make_edit(edit after)
  saved_state.run_rules(before, after, edit tx)
  tx.broken_rule is none
}

test "a gauge is never removed" {
  expect not is_allowed(one_gauge(), owner_role, state => state.gauges.remove("g"))
}

test "there are at most 1,000 gauges" {
  expect is_allowed(
    State {},
    staff_role,
    state => for i in 0..1_000 { add_gauge(edit state, "{i}") },
  )
  expect not is_allowed(
    State {},
    staff_role,
    state => for i in 0..1_001 { add_gauge(edit state, "{i}") },
  )
}

test "a record belongs to a gauge" {
  expect is_allowed(one_gauge(), staff_role, state => state.records.put("g", Record {}))
  expect not is_allowed(one_gauge(), staff_role, state => state.records.put("other", Record {}))
}

test "only the owner changes the stock" {
  expect is_allowed(State {}, owner_role, state => state.stock = Stock { sizes: [500] })
  expect not is_allowed(State {}, staff_role, state => state.stock = Stock { sizes: [500] })
}

fn open_quote() -> Quote {
  Quote {
    customer: "Hemi",
    gauge: "g",
    home: Household { roof_m2: 100, daily_litres: 100, max_empty_days: 0 },
  }
}

fn closed_quote() -> Quote {
  Quote {
    ..open_quote(),
    closed_with: sizing.advise(open_quote().home, Weather(Record {}, []), Stock {}),
  }
}

test "a closed quote never changes" {
  var before = one_gauge()
  before.quotes.put("open", open_quote())
  before.quotes.put("closed", closed_quote())
  expect is_allowed(before, staff_role, state => state.quotes.put("open", closed_quote()))
  expect not is_allowed(before, owner_role, state => state.quotes.put("closed", open_quote()))
  expect not is_allowed(before, owner_role, state => state.quotes.remove("closed"))
}

test "a quote uses a gauge" {
  expect not is_allowed(State {}, staff_role, state => state.quotes.put("q", open_quote()))
}

test "a gauge has at most 100 open quotes" {
  var before = one_gauge()
  before.quotes.put("closed", closed_quote())
  expect is_allowed(
    before,
    staff_role,
    state => for i in 0..100 { state.quotes.put("{i}", open_quote()) },
  )
  expect not is_allowed(
    before,
    staff_role,
    state => for i in 0..101 { state.quotes.put("{i}", open_quote()) },
  )
}

fn blank_on_day_one(verdict: history.Verdict) -> Decision {
  Decision { repair: Repair.restore_blanks(1, [true]), verdict, by: "olive", at: Moment.epoch() }
}

fn one_dry_day() -> State {
  var state = one_gauge()
  state.records.put("g", Record { first: 1, days: [0] })
  state
}

test "only the owner accepts or rejects a repair" {
  decision = blank_on_day_one(each(history.Verdict.all))
  expect is_allowed(one_dry_day(), owner_role, state => state.decisions.put(("g", 0), decision))
  expect not is_allowed(one_dry_day(), staff_role, state => state.decisions.put(("g", 0), decision))
}

fn upload_rain(edit state: State, gauge: Str = "g") {
  state.records.put(gauge, Record { first: 1, days: [0, 5] })
}

test "a record is never removed" {
  expect not is_allowed(one_dry_day(), owner_role, state => state.records.remove("g"))
}

test "deciding on a repair leaves the uploaded readings as they were" {
  (verdict, gauge) = (each(history.Verdict.all), each("g", "other"))
  var before = one_dry_day()
  add_gauge(edit before, "other")
  expect is_allowed(before, owner_role, state => upload_rain(edit state, gauge))
  expect not is_allowed(before, owner_role, state => {
    state.decisions.put(("g", 0), blank_on_day_one(verdict))
    upload_rain(edit state, gauge)
  })
}

// Returns whether an upload to this gauge may also replace the first decision on "g", or remove it.
fn may_upload_and_put(role: Int, gauge: Str, decision: Decision?) -> Bool {
  var before = one_dry_day()
  add_gauge(edit before, "other")
  before.decisions.put(("g", 0), blank_on_day_one(:rejected))
  is_allowed(before, role, state => {
    upload_rain(edit state, gauge)
    if decision is some(new) {
      state.decisions.put(("g", 0), new)
    } else {
      state.decisions.remove(("g", 0))
    }
  })
}

fn withdrawn() -> Decision {
  Decision { ..blank_on_day_one(:rejected), is_withdrawn: true }
}

test "a decision can be withdrawn, but not altered or removed" {
  expect may_upload_and_put(staff_role, "g", withdrawn())
  expect not may_upload_and_put(owner_role, "g", none)
  expect not may_upload_and_put(owner_role, "g", blank_on_day_one(:accepted))
}

test "only the owner undoes an accepted repair" {
  role = each(staff_role, owner_role)
  var before = one_dry_day()
  before.decisions.put(("g", 0), blank_on_day_one(:accepted))
  expect is_allowed(before, role, state => {
    upload_rain(edit state)
    state.decisions.put(("g", 0), Decision { ..blank_on_day_one(:accepted), is_withdrawn: true })
  }) == (role == owner_role)
}

test "a decision is only withdrawn when its gauge's readings change" {
  expect not may_upload_and_put(owner_role, "other", withdrawn())
}

test "a gauge's decisions are numbered from 0" {
  number = each(-1, 0, 1)
  expect is_allowed(
    one_dry_day(),
    owner_role,
    state => state.decisions.put(("g", number), blank_on_day_one(:rejected)),
  ) == (number == 0)
}

test "accepted repairs fit their gauge's readings" {
  var before = one_dry_day()
  before.decisions.put(("g", 0), blank_on_day_one(:accepted))
  expect is_allowed(before, staff_role, state => state.records.put("g", Record {
    first: 1,
    days: [0, 5],
  }))

  expect not is_allowed(before, staff_role, state => state.records.put("g", Record {
    first: 1,
    days: [5],
  }))

  expect not is_allowed(
    before,
    owner_role,
    state => state.decisions.put(("g", 1), blank_on_day_one(:accepted)),
  )
}

const no_gaps = Estimates { gaps: [], by: "olive", at: Moment.epoch() }

test "only the owner accepts estimates or takes them back" {
  role = each(staff_role, owner_role)
  var estimated = one_gauge()
  estimated.estimates.put("g", no_gaps)
  other = Estimates { ..no_gaps, by: "ann" }
  expect is_allowed(one_gauge(), role, state => state.estimates.put("g", no_gaps))
    == (role == owner_role)
  expect is_allowed(estimated, role, state => state.estimates.put("g", other))
    == (role == owner_role)
  expect is_allowed(estimated, role, state => state.estimates.remove("g")) == (role == owner_role)
}

test "estimates belong to a gauge" {
  expect not is_allowed(one_gauge(), owner_role, state => state.estimates.put("other", no_gaps))
}
