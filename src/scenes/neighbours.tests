// Which gauges a gauge is compared with.
import server/scenarios
import ./helpers/api { add_gauge, gauge_form, log_in, repairs_of, upload, with_server }
import ./helpers/cases { Case, set_up, two_faults }

with scenarios

test "a gauge is checked once two gauges within 25 km have readings for the same days" {
  with_server(() => {
    owner = log_in("olive")
    district = set_up(owner, Case { ..two_faults, neighbours_at: [-39.4, -39.73] })
    (farm, far) = (district.farm, district.neighbours[1])
    _ = upload(owner, add_gauge(owner, "Old"), "1990-01-01,5")
    listed = repairs_of(owner, farm)
    expect listed.int_at("neighbours.size") == 1 and listed.int_at("repairs.size") == 0
    expect listed.int_at("unchecked_days") == 363

    _ = owner.put("/gauges/{far}", gauge_form("South", -39.72))
    expect repairs_of(owner, farm).int_at("repairs.size") == 2
    expect repairs_of(owner, farm).int_at("unchecked_days") == 0
  })
}
