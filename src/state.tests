// These tests break each rule in `State.rules` on purpose. The routes never do, so nothing else
// would notice if a rule were weakened or removed.

const staff_role = 0

fn add_gauge(edit state: State, id: Str) {
  state.gauges.put(id, Gauge {
    name: "Top paddock",
    place: Place { latitude: -39.5, longitude: 176.8 },
  })
}

fn one_gauge() -> State {
  var state = State {}
  add_gauge(edit state, "g")
  state
}

// Returns whether the rules let someone with this role make this edit.
fn is_allowed(before: State, role: Int, make_edit: fn(edit State)) -> Bool {
  var after = copy before, tx = saved_state.fake_tx("ann", Moment.epoch(), role)
  make_edit(edit after)
  saved_state.run_rules(before, after, edit tx)
  tx.broken_rule is none
}

test "a gauge is never removed" {
  expect not is_allowed(one_gauge(), owner_role, state => state.gauges.remove("g"))
}

test "there are at most 1,000 gauges" {
  expect is_allowed(
    State {},
    staff_role,
    state => for i in 0..1_000 { add_gauge(edit state, "{i}") },
  )
  expect not is_allowed(
    State {},
    staff_role,
    state => for i in 0..1_001 { add_gauge(edit state, "{i}") },
  )
}

test "a record belongs to a gauge" {
  expect is_allowed(one_gauge(), staff_role, state => state.records.put("g", Record {}))
  expect not is_allowed(one_gauge(), staff_role, state => state.records.put("other", Record {}))
}
