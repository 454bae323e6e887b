expect Repair.spread(0, [none, 0], 300, [20, 10, 30]).after == [100, 50, 150]
expect Repair.spread(0, [0, 0], 100, [1, 1, 1]).after == [33, 33, 34]
expect Repair.spread(0, [0, 0], 1, [5, 5, 0]).after == [0, 1, 0]
expect Repair.spread(0, [none], 9_989, [9_989, 0]).after == [9_989, 0]

test "each share is within a tenth of its exact part" (total: Tenths, weights: [Tenths; 3]) {
  whole = weights.sum(weight => Int(weight))
  if whole == 0 { return }
  for at, share in Repair.spread(0, [none, none], total, weights).after {
    expect share is some(tenths)
      and (Int(tenths) * whole - Int(total) * Int(weights[at])).abs() < whole
  }
}

// No such shift is proposed now, but saved decisions are still replayed.
test "a shift that an older version accepted can reach past either end of the record" {
  var readings = Record { first: 10, days: [5, 0, 7] }
  expect Repair.move_earlier(9, [none, 5, 0, 7]).apply_to(edit readings)
  expect readings == Record { first: 9, days: [5, 0, 7, none] }

  readings = Record { first: 10, days: [5, 0, 7] }
  expect Repair.move_later(12, [7, none]).apply_to(edit readings)
  expect readings == Record { first: 10, days: [5, 0, none, 7] }
}

test "a repair is only made on the readings that it was meant for" {
  var readings = Record { first: 10, days: [0, 0, 0, 7] }
  expect not Repair.restore_blanks(11, [true, false, true]).apply_to(edit readings)
  expect Repair.restore_blanks(10, [true, false, true]).apply_to(edit readings)
  expect not Repair.restore_blanks(10, [true, false, true]).apply_to(edit readings)
  expect readings.days == [none, 0, none, 7]
}
