// Accepting a gauge's weekend totals in one go.
import tasks
import server/scenarios { kill, start }
import ./helpers/api {
  accept_estimates, accept_first_repair, accept_repair, accept_weekends, add_gauge, answer_at,
  changes_at, close_quote, column, decisions_of, Home, log_in, new_staff, offer_for, post_quote,
  proposed, recommended, reject_repair, repairs_of, standing, upload, with_server,
}
import ./helpers/cases {
  a_day_early, Case, cottage, gauge_with, relaxed_cottage, set_up, that_weekend, two_faults,
}
import ./helpers/rain { dry_winter, in_2020, Rain, three_years }

with scenarios

// The farm has 6 mm when the neighbours have 5 mm, apart from three weekend totals in June 2020.
const three_weekends = Case {
  farm: three_years(6)
    .on("2020-06-06", "_ _ 18")
    .on("2020-06-13", "_ _ 18")
    .on("2020-06-20", "_ _ 18"),
  nearby: three_years(5),
}

const june_weekends = [
  "?from=2020-06-06&to=2020-06-08",
  "?from=2020-06-13&to=2020-06-15",
  "?from=2020-06-20&to=2020-06-22",
]

// The fourth ends the summer's drought, so the tank depends on it.
const four_weekends = Case {
  ..three_weekends,
  farm: three_weekends.farm.on("2020-02-29", "_ _ 12"),
}

test "only the owner accepts weekend totals in one go, and each is an ordinary decision" {
  with_server(() => {
    owner = log_in("olive")
    sam = new_staff(owner, "sam")
    district = set_up(owner, three_weekends)
    expect standing(sam, district.quote()) == "25000 1090 6 0"
    expect accept_weekends(sam, district.farm).status() == 403
    listed = repairs_of(sam, district.farm)
    expect listed.int_at("repairs.size") == 3
    accepted = accept_weekends(owner, district.farm)
    expect accepted.status() == 200 and accepted.body == `{"accepted":3,"left":0}`

    kill()
    start([])
    for days in june_weekends {
      expect column(sam, district.farm, "repaired_mm", days) == "6.0 6.0 6.0"
      expect column(sam, district.farm, "uploaded_mm", days) == "null null 18.0"
    }

    expect standing(sam, district.quote()) == "25000 1096 0 0"
    decided = decisions_of(sam, district.farm)
    expect decided.int_at("decisions.size") == 3
    for at, saturday in ["2020-06-06", "2020-06-13", "2020-06-20"] {
      expect decided.text_at("decisions.{at}.from") == saturday
      expect decided.text_at("decisions.{at}.repair") == listed.text_at("repairs.{at}.id")
      expect decided.text_at("decisions.{at}.verdict") == "accepted"
      expect decided.text_at("decisions.{at}.by") == "olive"
      expect decided.json_at("decisions.{at}.changes") == "[]"
    }

    expect accept_weekends(owner, district.farm).body == `{"accepted":0,"left":0}`
    expect decisions_of(sam, district.farm).body == decided.body
    expect accept_weekends(owner, "other").status() == 404
  })
}

test "a weekend total that changes a recommendation is left for the owner" {
  with_server(() => {
    owner = log_in("olive")
    district = set_up(owner, four_weekends)
    listed = repairs_of(owner, district.farm)
    expect changes_at(listed, "repairs.0.changes") == "too_many_missing_days to 25000"
    expect accept_weekends(owner, district.farm).body == `{"accepted":3,"left":1}`
    expect standing(owner, district.quote()) == "too_many_missing_days 1094 2 0"
    expect accept_repair(owner, district.farm, listed, 0).status() == 200
    expect standing(owner, district.quote()) == "25000 1096 0 0"
  })
}

test "with no open quote, every weekend total is accepted" {
  with_server(() => {
    owner = log_in("olive")
    district = set_up(owner, four_weekends)
    expect close_quote(owner, district.quote()).status() == 200
    expect accept_weekends(owner, district.farm).body == `{"accepted":4,"left":0}`
    expect standing(owner, district.quote()) == "too_many_missing_days 1088 8 0"
  })
}

// The dry spell takes 6,200 L, or 200 L less for each of its weekends that's left out.
test "of two weekend totals that change a recommendation only together, the later is left" {
  with_server(() => {
    owner = log_in("olive")
    district = set_up(owner, Case {
      farm: dry_winter.on("2025-06-14", "_ _").on("2025-07-12", "_ _"),
      nearby: dry_winter,
      stock: [6000, 6200],
      quotes: [relaxed_cottage, cottage],
    })

    (farm, quote) = (district.farm, district.quotes[1])
    listed = repairs_of(owner, farm)
    for at in 0..2 { expect changes_at(listed, "repairs.{at}.changes") == "" }

    expect accept_weekends(owner, farm).body == `{"accepted":1,"left":1}`
    expect recommended(owner, quote) == "too_many_missing_days"
    left = repairs_of(owner, farm)
    expect left.text_at("repairs.0.from") == "2025-07-12"
    expect changes_at(left, "repairs.0.changes") == "too_many_missing_days to 6200"
  })
}

// Without its estimates, the quote would have too many missing days either way.
test "weekend totals are judged with the estimates that are in use" {
  with_server(() => {
    owner = log_in("olive")
    farm = four_weekends.farm.on("2021-03-01", "_ ".repeat(31))
    district = set_up(owner, Case { ..four_weekends, farm })
    expect changes_at(repairs_of(owner, district.farm), "repairs.0.changes") == ""
    expect accept_estimates(owner, district.farm, offer_for(owner, district.farm)).status() == 200
    expect accept_weekends(owner, district.farm).body == `{"accepted":3,"left":1}`
    expect standing(owner, district.quote()) == "too_many_missing_days 1063 2 31"
  })
}

test "a shift isn't accepted with the weekend totals" {
  with_server(() => {
    owner = log_in("olive")
    farm = set_up(owner, a_day_early).farm
    expect accept_weekends(owner, farm).body == `{"accepted":0,"left":0}`
    expect repairs_of(owner, farm).text_at("repairs.0.kind") == "dated_a_day_early"
  })
}

test "a blank and a rejected weekend total aren't accepted with the others" {
  with_server(() => {
    owner = log_in("olive")
    district =
      set_up(owner, Case { ..three_weekends, farm: three_weekends.farm.on("2020-07-15", "0") })
    listed = repairs_of(owner, district.farm)
    expect listed.text_at("repairs.3.kind") == "blanks_as_zero"
    expect changes_at(listed, "repairs.3.changes") == ""
    expect reject_repair(owner, district.farm, listed, 1).text_at("from") == "2020-06-13"

    expect accept_weekends(owner, district.farm).body == `{"accepted":2,"left":0}`
    expect repairs_of(owner, district.farm).json_at("repairs") == "[{listed.json_at("repairs.3")}]"
    expect column(owner, district.farm, "repaired_mm", june_weekends[1]) == "null null 18.0"
  })
}

test "a weekend total whose rejection staff withdrew is only accepted by itself" {
  with_server(() => {
    owner = log_in("olive")
    sam = new_staff(owner, "sam")
    district =
      set_up(owner, Case { farm: in_2020(6).on("2020-06-06", "_ _ 18").on("2020-06-13", "_ _ 18") })
    expect reject_repair(owner, district.farm, repairs_of(owner, district.farm), 0).status() == 200
    for total in [19, 18] {
      expect upload(sam, district.farm, "2020-06-08,{total}", "?replace=true").status() == 200
    }

    kill()
    start([])
    expect proposed(owner, district.farm)
      == ["weekend_total 2020-06-06 6.0 6.0 6.0", "weekend_total 2020-06-13 6.0 6.0 6.0"]
    expect accept_weekends(owner, district.farm).body == `{"accepted":1,"left":1}`
    expect column(owner, district.farm, "repaired_mm", june_weekends[0]) == "null null 18.0"
    expect accept_weekends(owner, district.farm).body == `{"accepted":0,"left":1}`

    accept_first_repair(owner, district.farm)
    expect column(owner, district.farm, "repaired_mm", june_weekends[0]) == "6.0 6.0 6.0"
  })
}

test "a rejected weekend total is left even if it comes back with other days and amounts" {
  (rejected, later) = each(("_ _ 18", "6 _ 12"), ("6 _ 12", "_ _ 18"))
  with_server(() => {
    owner = log_in("olive")
    district = set_up(owner, Case { farm: in_2020(6).on("2020-06-06", rejected) })
    expect reject_repair(owner, district.farm, repairs_of(owner, district.farm), 0).status() == 200
    rows = in_2020(6).on("2020-06-06", later).rows()
    expect upload(owner, district.farm, rows, "?replace=true").status() == 200
    expect accept_weekends(owner, district.farm).body == `{"accepted":0,"left":1}`
  })
}

test "a rejected blank, or another gauge's rejected total, doesn't hold a weekend total back" {
  with_server(() => {
    owner = log_in("olive")
    district = set_up(owner, Case { farm: in_2020(6).on("2020-06-06", "0 0 6") })
    expect proposed(owner, district.farm) == ["blanks_as_zero 2020-06-06 null null"]
    expect reject_repair(owner, district.farm, repairs_of(owner, district.farm), 0).status() == 200
    rows = in_2020(6).on("2020-06-06", "0 0 18").rows()
    other = add_gauge(owner, "Next farm")
    for gauge in [district.farm, other] {
      expect upload(owner, gauge, rows, "?replace=true").status() == 200
    }

    expect reject_repair(owner, other, repairs_of(owner, other), 0).text_at("kind")
      == "weekend_total"
    expect accept_weekends(owner, district.farm).body == `{"accepted":1,"left":0}`
  })
}

test "an upload undoes just one of the weekend totals that were accepted together" {
  with_server(() => {
    owner = log_in("olive")
    sam = new_staff(owner, "sam")
    district = set_up(owner, three_weekends)
    _ = accept_weekends(owner, district.farm)
    expect upload(sam, district.farm, "2020-06-15,21", "?replace=true").status() == 403
    expect upload(owner, district.farm, "2020-06-15,21", "?replace=true").int_at("repairs_undone")
      == 1
    expect june_weekends.map(days => column(sam, district.farm, "repaired_mm", days))
      == ["6.0 6.0 6.0", "null null 21.0", "6.0 6.0 6.0"]

    expect accept_weekends(owner, district.farm).body == `{"accepted":1,"left":0}`
    expect column(sam, district.farm, "repaired_mm", june_weekends[1]) == "7.0 7.0 7.0"
  })
}

test "ten years of weekend totals, with five open quotes, take one call" {
  set_time_limit(120s)
  with_server(() => {
    owner = log_in("olive")
    district = set_up(owner, Case {
      farm: Rain("2012-01-03", "2021-12-31", 6).unread_at_weekends(),
      nearby: Rain("2012-01-03", "2021-12-31", 5),
      quotes: List.filled(5, Home {}),
    })

    for quote in district.quotes { expect standing(owner, quote) == "10000 2609 1042 0" }
    expect accept_weekends(owner, district.farm).body == `{"accepted":521,"left":0}`
    for quote in district.quotes { expect standing(owner, quote) == "10000 3651 0 0" }
  })
}

test "two calls at once accept each weekend total once, and leave other gauges alone" {
  with_server(() => {
    owner = log_in("olive")
    farm = set_up(owner, two_faults).farm
    other = gauge_with(owner, "Next farm", -39.51, two_faults.farm)
    bodies = simulate(only: [], () => tasks.map_index(2, _ => accept_weekends(owner, farm).body))
    expect bodies.sorted() == [`{"accepted":0,"left":0}`, `{"accepted":1,"left":0}`]
    expect decisions_of(owner, farm).int_at("decisions.size") == 1
    expect column(owner, other, "repaired_mm", that_weekend) == "null null 20.1"
  })
}

test "a quote that's added while weekend totals are accepted is never changed unseen" {
  with_server(() => {
    owner = log_in("olive")
    farm = set_up(owner, Case { ..two_faults, stock: [4000, 4200] }).farm
    replies = simulate(only: [], () => tasks.map_index(2, at => {
      if at == 0 { accept_weekends(owner, farm) } else { post_quote(owner, farm, cottage) }
    }))

    first_given = answer_at(replies[1], "recommendation")
    expect recommended(owner, replies[1].text_at("id")) == first_given
    expect (replies[0].int_at("accepted"), first_given) is (1, "4200")
      | (0, "too_many_missing_days")
  })
}

test "whatever fails, weekend totals are saved together, and a retry gets the same counts" {
  with_server(() => {
    owner = log_in("olive")
    district = set_up(owner, three_weekends)
    patient = owner.with_header("idempotency-key", "k")
    reply = simulate(() => accept_weekends(patient, district.farm))
    saved = decisions_of(owner, district.farm).int_at("decisions.size")
    expect saved == 3 or saved == 0 and reply.end is not :status(200)

    expect accept_weekends(patient, district.farm).body == `{"accepted":3,"left":0}`
    expect decisions_of(owner, district.farm).int_at("decisions.size") == 3
  })
}
