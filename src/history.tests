fn decided(repair: Repair, verdict: Verdict) -> Decision {
  Decision { repair, verdict, by: "olive", at: Moment.epoch() }
}

// A shift, a spread of a total that the shift moved, a repair elsewhere, and a rejection.
fn decisions() -> List<Decision> {
  [
    decided(Repair.move_earlier(0, [0, 0, 60, 7]), :accepted),
    decided(Repair.spread(0, [0], 60, [1, 2]), :accepted),
    decided(Repair.restore_blanks(4, [true]), :accepted),
    decided(Repair.restore_blanks(5, [true]), :rejected),
  ]
}

fn uploaded() -> Record { Record { first: 0, days: [0, 0, 60, 7, 0, 0] } }

fn withdrawn_by_rain_on(day: Int) -> List<Int> {
  var readings = uploaded()
  readings.write(day, [99])
  to_withdraw(decisions(), readings, Set.of([day]))
}

expect replay(uploaded(), decisions())?.days == some([20, 40, 7, none, none, 0])

test "an upload withdraws the decisions about its days, and those that were built on them" {
  expect withdrawn_by_rain_on(3) == [0, 1]
  expect withdrawn_by_rain_on(4) == [2]
  expect withdrawn_by_rain_on(5) == [3]
  expect withdrawn_by_rain_on(6) == []
}
