// Offering estimates for a gauge's missing days, accepting them and taking them back.
import tasks
import server/scenarios { kill, start, TestClient }
import ./helpers/api {
  accept_estimates, accept_repair, add_quote, answer_at, answers, changes_at, close_quote, column,
  gauge_form, log_in, new_staff, offer_for, post_quote, recommended, reject_repair, repairs_of,
  restock, runs_in, standing, upload, with_server,
}
import ./helpers/cases { Case, District, house, set_up }
import ./helpers/rain { in_2020, Rain, three_years }

with scenarios

// The farmer was away for March 2020, and otherwise had 6 mm when the neighbours had 5 mm.
const away_in_march = Case {
  farm: three_years(6).on("2020-03-01", "_ ".repeat(31)),
  nearby: three_years(5),
  quotes: [house],
}

const usual_offer = "2020-03-01 30x4.8, 2020-03-31 1x3.6"

// That district, once the owner has accepted its offer.
fn estimated_district(owner: TestClient) -> District {
  district = set_up(owner, away_in_march)
  expect accept_estimates(owner, district.farm, offer_for(owner, district.farm)).status() == 200
  district
}

fn estimated_on(client: TestClient, gauge: Str, date: Str) -> Text {
  column(client, gauge, "estimated_mm", "?from={date}&to={date}")
}

fn replace_nearby(client: TestClient, district: District, rows: Str) {
  for gauge in district.neighbours {
    expect upload(client, gauge, rows, "?replace=true").status() == 200
  }
}

test "estimates are offered for a gap, and change nothing by themselves" {
  with_server(() => {
    owner = log_in("olive")
    sam = new_staff(owner, "sam")
    district = set_up(owner, away_in_march)
    offer = offer_for(sam, district.farm)
    expect runs_in(offer) == usual_offer
    expect offer.json_at("days.0") == `{"date":"2020-03-01","nearby_mm":5.0,"estimate_mm":4.8}`
    for at in 0..31 { expect offer.json_at("days.{at}.nearby_mm") == "5.0" }
    expect offer.json_at("why_none") == "null" and offer.json_at("accepted") == "null"
    expect changes_at(offer) == "too_many_missing_days to 25000"
    expect offer.text_at("changes.0.quote") == district.quote()
    expect standing(sam, district.quote()) == "too_many_missing_days 1065 31 0"
    expect sam.get("/gauges/other/estimates").status() == 404
  })
}

test "rain that was left in the gauge isn't estimated as well" {
  with_server(() => {
    owner = log_in("olive")
    district =
      set_up(owner, Case { ..away_in_march, farm: away_in_march.farm.on("2020-04-01", "100") })
    offer = offer_for(owner, district.farm)
    expect runs_in(offer) == "2020-03-01 11x4.8, 2020-03-12 1x0.8, 2020-03-13 19x0.0"
    expect changes_at(offer) == "too_many_missing_days to 30000"
  })
}

test "a gap isn't offered until the repair that's proposed for it is decided" {
  with_server(() => {
    owner = log_in("olive")
    district =
      set_up(owner, Case { ..away_in_march, farm: away_in_march.farm.on("2020-06-06", "_ _ 18") })
    listed = repairs_of(owner, district.farm)
    expect listed.text_at("repairs.0.kind") == "weekend_total"
    expect runs_in(offer_for(owner, district.farm)) == usual_offer
    expect reject_repair(owner, district.farm, listed, 0).status() == 200
    expect runs_in(offer_for(owner, district.farm)) == "{usual_offer}, 2020-06-06 2x0.0"
  })
}

test "nothing is offered with 179 days to compare" {
  with_server(() => {
    owner = log_in("olive")
    district = set_up(owner, Case { ..away_in_march, nearby: Rain("2020-03-01", "2020-09-27", 5) })
    offer = offer_for(owner, district.farm)
    expect offer.text_at("why_none") == "too_little_overlap"
    expect runs_in(offer) == "" and changes_at(offer) == ""
    refused = accept_estimates(owner, district.farm, offer)
    expect refused.status() == 409 and refused.text_at("error") == "nothing_to_estimate"

    for gauge in district.neighbours { _ = upload(owner, gauge, "2020-09-28,5") }
    expect runs_in(offer_for(owner, district.farm)) == usual_offer
    expect changes_at(offer_for(owner, district.farm)) == "too_many_missing_days to 25000"
  })
}

test "only the owner accepts estimates, which then do what was shown and survive a crash" {
  with_server(() => {
    owner = log_in("olive")
    sam = new_staff(owner, "sam")
    district = set_up(owner, away_in_march)
    offer = offer_for(sam, district.farm)
    expect accept_estimates(sam, district.farm, offer).status() == 403
    expect estimated_on(sam, district.farm, "2020-03-01") == "null"
    expect accept_estimates(owner, "other", offer).status() == 404
    accepted = accept_estimates(owner, district.farm, offer)
    expect accepted.status() == 200 and accepted.json_at("changes") == offer.json_at("changes")

    kill()
    start([])
    expect standing(sam, district.quote()) == "25000 1065 0 31"
    expect answers(sam.get("/quotes/{district.quote()}")) == "25000 25000 25000"
    expect sam.get("/gauges/{district.farm}/readings?from=2020-03-01").json_at("days.0")
      == `{"date":"2020-03-01","uploaded_mm":null,"repaired_mm":null,"estimated_mm":4.8}`
    expect column(sam, district.farm, "estimated_mm", "?from=2020-03-30&to=2020-04-01")
      == "4.8 3.6 null"

    again = offer_for(sam, district.farm)
    expect runs_in(again) == usual_offer and changes_at(again) == ""
    expect again.text_at("accepted.by") == "olive"
    expect again.text_at("accepted.at").starts_with("2027-03-01T09:")
  })
}

test "other estimates have to be looked at again, and accepted ones stay as they are" {
  with_server(() => {
    owner = log_in("olive")
    district = set_up(owner, away_in_march)
    first = offer_for(owner, district.farm)
    replace_nearby(owner, district, "2020-03-10,10")
    refused = accept_estimates(owner, district.farm, first)
    expect refused.status() == 409 and refused.text_at("error") == "stale_preview"

    second = offer_for(owner, district.farm)
    expect second.json_at("changes") == first.json_at("changes")
    expect second.json_at("days.9") == `{"date":"2020-03-10","nearby_mm":10.0,"estimate_mm":9.6}`
    expect accept_estimates(owner, district.farm, second).status() == 200

    replace_nearby(owner, district, "2020-03-10,5")
    expect estimated_on(owner, district.farm, "2020-03-10") == "9.6"
    expect accept_estimates(owner, district.farm, offer_for(owner, district.farm)).status() == 200
    expect estimated_on(owner, district.farm, "2020-03-10") == "4.8"
  })
}

test "the same estimates have to be looked at again if they would now change something else" {
  with_server(() => {
    owner = log_in("olive")
    district = set_up(owner, away_in_march)
    offer = offer_for(owner, district.farm)
    _ = restock(owner, [24500, 30000])
    expect accept_estimates(owner, district.farm, offer).text_at("error") == "stale_preview"
    expect standing(owner, district.quote()) == "too_many_missing_days 1065 31 0"
  })
}

test "a gap that's no longer offered keeps its estimates until the next offer is accepted" {
  with_server(() => {
    owner = log_in("olive")
    district = set_up(owner, Case { farm: in_2020(6).on("2020-06-10", "_").on("2020-07-10", "_") })
    both = offer_for(owner, district.farm)
    expect runs_in(both) == "2020-06-10 1x3.6, 2020-07-10 1x3.6"
    expect accept_estimates(owner, district.farm, both).status() == 200

    expect upload(owner, district.neighbours[0], "2020-07-10,", "?replace=true").status() == 200
    expect standing(owner, district.quote()) == "25000 364 0 2"
    june_alone = offer_for(owner, district.farm)
    expect runs_in(june_alone) == "2020-06-10 1x3.6"
    expect accept_estimates(owner, district.farm, june_alone).status() == 200
    expect standing(owner, district.quote()) == "25000 364 1 1"
  })
}

test "an empty offer leaves the earlier estimates in use" {
  with_server(() => {
    owner = log_in("olive")
    district = estimated_district(owner)
    _ = owner.put("/gauges/{district.neighbours[0]}", gauge_form("Far away", -45.0))
    offer = offer_for(owner, district.farm)
    expect runs_in(offer) == "" and changes_at(offer) == ""
    expect accept_estimates(owner, district.farm, offer).text_at("error") == "nothing_to_estimate"
    expect standing(owner, district.quote()) == "25000 1065 0 31"
  })
}

test "staff can send a real reading for an estimated day, which puts the gap's estimates out of use" {
  with_server(() => {
    owner = log_in("olive")
    sam = new_staff(owner, "sam")
    district = estimated_district(owner)
    sent = upload(sam, district.farm, "2020-03-15,6")
    expect sent.status() == 200
    expect sent.int_at("days_added") == 1 and sent.int_at("repairs_undone") == 0
    expect standing(sam, district.quote()) == "too_many_missing_days 1066 30 0"
    expect runs_in(offer_for(sam, district.farm))
      == "2020-03-01 13x4.8, 2020-03-14 1x3.6, 2020-03-16 15x4.8, 2020-03-31 1x3.6"

    // They're in use again once the gap is as it was.
    _ = upload(sam, district.farm, "2020-03-15,", "?replace=true")
    expect standing(sam, district.quote()) == "25000 1065 0 31"
  })
}

test "a repair's preview allows for the estimates that it puts out of use" {
  with_server(() => {
    owner = log_in("olive")
    district =
      set_up(owner, Case { ..away_in_march, farm: away_in_march.farm.on("2020-04-01", "0") })
    offer = offer_for(owner, district.farm)
    expect runs_in(offer) == "2020-03-01 31x4.8"
      and accept_estimates(owner, district.farm, offer).status() == 200

    listed = repairs_of(owner, district.farm)
    expect listed.text_at("repairs.0.kind") == "blanks_as_zero"
    loses_tank = "25000 to too_many_missing_days"
    expect changes_at(listed, "repairs.0.changes") == loses_tank
    expect changes_at(owner.get("/review"), "gauges.2.changes_if_all_accepted") == loses_tank
    expect changes_at(accept_repair(owner, district.farm, listed, 0)) == loses_tank
    expect standing(owner, district.quote()) == "too_many_missing_days 1064 32 0"
    expect runs_in(offer_for(owner, district.farm)) == "2020-03-01 31x4.8, 2020-04-01 1x3.6"
  })
}

test "estimates don't make up for a month that's never been read" {
  with_server(() => {
    owner = log_in("olive")
    farm = three_years(6).whenever(date => date.month == 3, "_")
    district = set_up(owner, Case { ..away_in_march, farm })
    offer = offer_for(owner, district.farm)
    expect offer.int_at("days.size") == 93 and changes_at(offer) == ""
    expect accept_estimates(owner, district.farm, offer).status() == 200
    expect standing(owner, district.quote()) == "too_few_readings 1003 0 93"
  })
}

test "only the owner takes estimates back, and a closed quote keeps them" {
  with_server(() => {
    owner = log_in("olive")
    sam = new_staff(owner, "sam")
    district = estimated_district(owner)
    closed = add_quote(owner, district.farm, house)
    expect close_quote(owner, closed).status() == 200

    path = "/gauges/{district.farm}/estimates"
    expect sam.delete(path).status() == 403
    taken_back = owner.delete(path)
    expect taken_back.status() == 200 and taken_back.text_at("changes.0.quote") == district.quote()
    expect changes_at(taken_back) == "25000 to too_many_missing_days"

    kill()
    start([])
    expect standing(sam, district.quote()) == "too_many_missing_days 1065 31 0"
    expect standing(sam, closed) == "25000 1065 0 31"
    expect offer_for(sam, district.farm).json_at("accepted") == "null"

    again = owner.delete(path)
    expect again.status() == 200 and again.body == `{"changes":[]}`
    expect owner.delete("/gauges/other/estimates").status() == 404
  })
}

test "a quote that's added while estimates are accepted is never changed unseen" {
  with_server(() => {
    owner = log_in("olive")
    district = set_up(owner, away_in_march)
    offer = offer_for(owner, district.farm)
    replies = simulate(only: [], () => tasks.map_index(2, at => {
      if at == 0 {
        accept_estimates(owner, district.farm, offer)
      } else {
        post_quote(owner, district.farm, house)
      }
    }))

    first_given = answer_at(replies[1], "recommendation")
    expect recommended(owner, replies[1].text_at("id")) == first_given
    expect (replies[0].status(), first_given) is (200, "25000") | (409, "too_many_missing_days")
  })
}

test "a real reading that arrives while estimates are accepted always comes first" {
  with_server(() => {
    owner = log_in("olive")
    sam = new_staff(owner, "sam")
    district = set_up(owner, away_in_march)
    offer = offer_for(owner, district.farm)
    statuses = simulate(only: [], () => tasks.map_index(2, at => {
      if at == 0 {
        accept_estimates(owner, district.farm, offer).status()
      } else {
        upload(sam, district.farm, "2020-03-15,6").status()
      }
    }))

    expect statuses == [200, 200] or statuses == [409, 200]
    expect standing(owner, district.quote()) == "too_many_missing_days 1066 30 0"
  })
}
