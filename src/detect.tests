// What holds of proposals of any kind. The tests of each kind are in detect/.
import ./detect/helpers { days, decided, district, monday, proposed_in }
import ./record { Reading }

test "what the owner has decided isn't proposed again" {
  (own, around) = (days("0 0 1 0 0"), days("9 0 1 9 0"))
  proposed = propose(own, around, [])
  expect proposed.size == 2
  expect propose(own, around, [decided(proposed[0], :rejected)]) == proposed[1..]
}

test "any readings give repairs that can all be made together" (pairs: List<(Reading, Reading)>) {
  own = Record { first: monday, days: pairs.map(pair => pair.0) }
  var readings = copy own
  for fix in propose(own, Record { first: monday, days: pairs.map(pair => pair.1) }, []) {
    expect fix.fits(own) and fix.apply_to(edit readings) and fix.after != fix.before
  }
}

test "thirty years of sound readings get no shift, and few other proposals" {
  gauges = district(each(0..5), 30 * 365)
  proposed = proposed_in(gauges, gauges[0])
  expect proposed.all(fix => fix.kind is :weekend_total | :blanks_as_zero)
  expect proposed.size <= 15
}

// The whole record is a day out, and its neighbours' go on past both of its ends.
test "no repair reaches past a record's ends, on whatever days those fall" {
  gauges = district(each(0..3), 200)
  step = each(-1, 1)
  for first in 10..100 {
    own = Record { first, days: gauges[0].between(first + step, first + step + 90) }
    found = proposed_in(gauges, own)
    expect found.any(fix => fix.kind is :dated_a_day_late | :dated_a_day_early)
    expect found.all(fix => own.first <= fix.first and fix.end() <= own.end())
  }
}
