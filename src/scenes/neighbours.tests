// Which gauges a gauge is compared with.
import server/scenarios
import ./helpers/api {
  accept_estimates, accept_first_repair, add_gauge, gauge_form, log_in, offer_for, proposed,
  repairs_of, runs_in, upload, with_server,
}
import ./helpers/cases { Case, gauge_with, set_up, two_faults }
import ./helpers/rain { in_2020, Rain }

with scenarios

test "a gauge is checked once two gauges within 25 km have readings for the same days" {
  with_server(() => {
    owner = log_in("olive")
    district = set_up(owner, Case { ..two_faults, neighbours_at: [-39.4, -39.73] })
    (farm, far) = (district.farm, district.neighbours[1])
    _ = upload(owner, add_gauge(owner, "Old"), "1990-01-01,5")
    listed = repairs_of(owner, farm)
    expect listed.int_at("neighbours.size") == 1 and listed.int_at("repairs.size") == 0
    expect listed.int_at("unchecked_days") == 363

    _ = owner.put("/gauges/{far}", gauge_form("South", -39.72))
    expect repairs_of(owner, farm).int_at("repairs.size") == 2
    expect repairs_of(owner, farm).int_at("unchecked_days") == 0
  })
}

test "nearer gauges with one reading each can crowd out a neighbour" {
  with_server(() => {
    owner = log_in("olive")
    district = set_up(owner, Case { farm: in_2020(6).on("2020-06-10", "0") })
    one_reading = Rain("2020-01-01", "2020-01-01", 0)
    for _ in 0..6 { _ = gauge_with(owner, "Next door", -39.5, one_reading) }
    listed = repairs_of(owner, district.farm)
    expect listed.int_at("neighbours.size") == 8 and listed.int_at("unchecked_days") == 0
    expect proposed(owner, district.farm) == ["blanks_as_zero 2020-06-10 null"]

    _ = gauge_with(owner, "Next door", -39.5, one_reading)
    crowded = repairs_of(owner, district.farm)
    expect crowded.int_at("neighbours.size") == 8
    expect crowded.text_at("neighbours.7.id") == district.neighbours[0]
    expect crowded.int_at("repairs.size") == 0 and crowded.int_at("unchecked_days") == 365

    overview = owner.get("/review")
    expect overview.text_at("gauges.2.id") == district.farm
    expect overview.int_at("gauges.2.proposed_repairs") == 0
    expect overview.int_at("gauges.2.unchecked_days") == 365
  })
}

test "a neighbour counts with its accepted repairs, and without its estimates" {
  with_server(() => {
    owner = log_in("olive")
    district = set_up(owner, Case {})
    neighbour = district.neighbours[0]
    expect upload(owner, neighbour, "2020-06-10,0", "?replace=true").status() == 200
    expect repairs_of(owner, district.farm).int_at("unchecked_days") == 0

    expect proposed(owner, neighbour) == ["blanks_as_zero 2020-06-10 null"]
    accept_first_repair(owner, neighbour)
    expect repairs_of(owner, district.farm).int_at("unchecked_days") == 1

    offer = offer_for(owner, neighbour)
    expect runs_in(offer) == "2020-06-10 1x3.0"
    expect accept_estimates(owner, neighbour, offer).status() == 200
    expect repairs_of(owner, district.farm).int_at("unchecked_days") == 1
  })
}
