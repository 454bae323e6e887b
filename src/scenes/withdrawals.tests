// What a later upload does to the owner's decisions.
import tasks
import server/scenarios
import ./helpers/api {
  accept_repair, column, decisions_of, log_in, new_staff, reject_repair, repairs_of, upload,
  with_server,
}
import ./helpers/cases { a_day_early, set_up, that_weekend, two_faults }

with scenarios

test "sending the farmer's file again, with more days, keeps the owner's decisions" {
  with_server(() => {
    owner = log_in("olive")
    farm = set_up(owner, two_faults).farm
    listed = repairs_of(owner, farm)
    _ = (accept_repair(owner, farm, listed, 0), reject_repair(owner, farm, listed, 1))
    expect upload(owner, farm, "{two_faults.farm.rows()}\n2026-01-01,4").int_at("days_added") == 1
    expect column(owner, farm, "repaired_mm", that_weekend) == "20.1 0.0 0.0"
    expect repairs_of(owner, farm).int_at("repairs.size") == 0
  })
}

test "an accepted shift doesn't block the farmer's next file" {
  with_server(() => {
    owner = log_in("olive")
    sam = new_staff(owner, "sam")
    farm = set_up(sam, a_day_early).farm
    listed = repairs_of(owner, farm)
    expect listed.int_at("repairs.size") == 1
      and accept_repair(owner, farm, listed, 0).status() == 200

    next = upload(sam, farm, "{a_day_early.farm.rows()}\n18/6/2025,0\n19/6/2025,0\n20/6/2025,0")
    expect next.status() == 200
    expect next.int_at("days_added") == 3 and next.int_at("repairs_undone") == 0
    expect column(sam, farm, "repaired_mm")
      == "0.0 0.0 null 10.0 0.0 0.0 20.0 0.0 0.0 0.0 15.0 0.0 0.0 30.0 0.0 0.0 12.0 0.0 0.0 0.0"
  })
}

test "a real reading for a repaired day undoes the whole repair, but only if that's allowed" {
  with_server(() => {
    owner = log_in("olive")
    farm = set_up(owner, two_faults).farm
    _ = accept_repair(owner, farm, repairs_of(owner, farm), 0)
    expect upload(owner, farm, "2025-06-28,19").text_at("error") == "undoes_repairs"
    expect column(owner, farm, "repaired_mm", that_weekend) == "20.1 0.0 0.0"

    expect upload(owner, farm, "2025-06-28,19", "?replace=true").int_at("repairs_undone") == 1
    expect column(owner, farm, "repaired_mm", that_weekend) == "19.0 null 20.1"
    expect decisions_of(owner, farm).json_at("decisions.0.is_withdrawn") == "true"

    // With the first readings back, the repair is proposed again, and waits for the owner.
    _ = upload(owner, farm, "2025-06-28,", "?replace=true")
    expect column(owner, farm, "repaired_mm", that_weekend) == "null null 20.1"
    expect repairs_of(owner, farm).text_at("repairs.0.kind") == "weekend_total"
  })
}

test "staff can replace readings, but only the owner can undo an accepted repair" {
  with_server(() => {
    owner = log_in("olive")
    sam = new_staff(owner, "sam")
    farm = set_up(sam, a_day_early).farm
    expect accept_repair(owner, farm, repairs_of(owner, farm), 0).status() == 200
    expect upload(sam, farm, "1/6/2025,1", "?replace=true").int_at("days_replaced") == 1

    correction = "1/6/2025,2\n6/6/2025,21"
    readings = sam.get("/gauges/{farm}/readings").body
    refused = upload(sam, farm, correction, "?replace=true")
    expect refused.status() == 403 and refused.text_at("error") == "forbidden"
    expect refused.text_at("message").contains("needs the owner")
    expect upload(sam, farm, correction).text_at("error") == "readings_differ"
    expect sam.get("/gauges/{farm}/readings").body == readings
    expect decisions_of(sam, farm).json_at("decisions.0.is_withdrawn") == "false"

    allowed = upload(owner, farm, correction, "?replace=true")
    expect allowed.int_at("days_replaced") == 2 and allowed.int_at("repairs_undone") == 1
  })
}

test "staff's upload withdraws a rejection, unless it's refused for undoing a repair" {
  with_server(() => {
    owner = log_in("olive")
    sam = new_staff(owner, "sam")
    farm = set_up(sam, two_faults).farm
    listed = repairs_of(owner, farm)
    _ = (accept_repair(owner, farm, listed, 0), reject_repair(owner, farm, listed, 1))
    expect upload(sam, farm, "2025-06-28,19").text_at("error") == "undoes_repairs"
    expect upload(sam, farm, "2025-06-28,19\n2025-07-16,9", "?replace=true").status() == 403
    expect decisions_of(sam, farm).json_at("decisions.1.is_withdrawn") == "false"

    expect upload(sam, farm, "2025-07-16,9", "?replace=true").int_at("days_replaced") == 1
    expect decisions_of(sam, farm).json_at("decisions.1.is_withdrawn") == "true"
  })
}

test "when a repair is accepted as a real reading for it arrives, only one of those is saved" {
  with_server(() => {
    owner = log_in("olive")
    farm = set_up(owner, two_faults).farm
    listed = repairs_of(owner, farm)
    statuses = simulate(only: [], () => tasks.map_index(2, at => {
      if at == 0 {
        accept_repair(owner, farm, listed, 0).status()
      } else {
        upload(owner, farm, "2025-06-28,19").status()
      }
    }))

    expect statuses == [200, 409] or statuses == [404, 200]
    expect column(owner, farm, "repaired_mm", that_weekend)
      == if statuses[0] == 200 { "20.1 0.0 0.0" } else { "19.0 null 20.1" }
  })
}

test "a repair that's accepted while staff replace its readings is never undone" {
  with_server(() => {
    owner = log_in("olive")
    sam = new_staff(owner, "sam")
    farm = set_up(sam, two_faults).farm
    listed = repairs_of(owner, farm)
    statuses = simulate(only: [], () => tasks.map_index(2, at => {
      if at == 0 {
        accept_repair(owner, farm, listed, 0).status()
      } else {
        upload(sam, farm, "2025-06-30,19", "?replace=true").status()
      }
    }))

    expect statuses == [200, 403] or statuses == [404, 200]
    expect column(owner, farm, "repaired_mm", that_weekend)
      == if statuses[0] == 200 { "20.1 0.0 0.0" } else { "null null 19.0" }
  })
}
