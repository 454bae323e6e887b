// Accepting or rejecting one repair.
import tasks
import server/scenarios
import ./helpers/api {
  accept_repair, add_quote, answer_at, column, decisions_of, log_in, new_staff, post_quote,
  recommended, reject_repair, repairs_of, restock, with_server,
}
import ./helpers/cases { Case, cottage, set_up, that_weekend, two_faults }

with scenarios

test "an accepted repair does what its preview showed, and a rejected one does nothing" {
  with_server(() => {
    owner = log_in("olive")
    sam = new_staff(owner, "sam")
    farm = set_up(sam, two_faults).farm
    _ = restock(owner, [3900, 4000, 4100, 4200])
    quote = add_quote(sam, farm, cottage)
    listed = repairs_of(owner, farm)
    expect accept_repair(sam, farm, listed, 0).status() == 403
      and reject_repair(sam, farm, listed, 1).status() == 403

    expect reject_repair(owner, farm, listed, 1).text_at("verdict") == "rejected"
    expect recommended(sam, quote) == "too_many_missing_days"
    expect accept_repair(owner, farm, listed, 0).json_at("changes")
      == listed.json_at("repairs.0.changes")
    expect recommended(sam, quote) == "4200"
    expect column(sam, farm, "repaired_mm", that_weekend) == "20.1 0.0 0.0"
    expect column(sam, farm, "uploaded_mm", that_weekend) == "null null 20.1"

    expect repairs_of(sam, farm).int_at("repairs.size") == 0
    expect accept_repair(owner, farm, listed, 0).status() == 404
      and accept_repair(owner, farm, listed, 1).status() == 404
    decided = decisions_of(sam, farm)
    expect decided.int_at("decisions.size") == 2 and decided.text_at("decisions.1.by") == "olive"
  })
}

test "a repair whose effect has changed since its preview has to be looked at again" {
  with_server(() => {
    owner = log_in("olive")
    farm = set_up(owner, Case { ..two_faults, stock: [4100, 4200] }).farm
    quote = add_quote(owner, farm, cottage)
    listed = repairs_of(owner, farm)
    expect listed.int_at("repairs.1.changes.size") == 0
    expect accept_repair(owner, farm, listed, 0).status() == 200

    expect accept_repair(owner, farm, listed, 1).text_at("error") == "stale_preview"
    expect recommended(owner, quote) == "4200"
    expect accept_repair(owner, farm, repairs_of(owner, farm), 0).status() == 200
    expect recommended(owner, quote) == "too_many_missing_days"
  })
}

test "when a repair is accepted and rejected at once, only one of those happens" {
  with_server(() => {
    owner = log_in("olive")
    farm = set_up(owner, two_faults).farm
    listed = repairs_of(owner, farm)
    statuses = simulate(only: [], () => tasks.map_index(2, at => {
      if at == 0 {
        accept_repair(owner, farm, listed, 0).status()
      } else {
        reject_repair(owner, farm, listed, 0).status()
      }
    }))

    expect statuses.has(200) and statuses.has(404)
    expect column(owner, farm, "repaired_mm", that_weekend)
      == if statuses[0] == 200 { "20.1 0.0 0.0" } else { "null null 20.1" }
  })
}

test "a quote that's added during an acceptance is never changed unseen" {
  with_server(() => {
    owner = log_in("olive")
    farm = set_up(owner, Case { ..two_faults, stock: [4000, 4200] }).farm
    listed = repairs_of(owner, farm)
    replies = simulate(only: [], () => tasks.map_index(2, at => {
      if at == 0 { accept_repair(owner, farm, listed, 0) } else { post_quote(owner, farm, cottage) }
    }))

    // The owner was shown no changes, so the quote has to keep the answer that it was first given.
    first_given = answer_at(replies[1], "recommendation")
    expect recommended(owner, replies[1].text_at("id")) == first_given
    expect (replies[0].status(), first_given) is (200, "4200") | (409, "too_many_missing_days")
  })
}

// This runs many times, with a crash, a power loss, a full disk or a failed sync at each step.
test "whatever fails, an acknowledged decision is kept and a retry doesn't make it twice" {
  with_server(() => {
    owner = log_in("olive")
    farm = set_up(owner, two_faults).farm
    listed = repairs_of(owner, farm)
    patient = owner.with_header("idempotency-key", "k")
    reply = simulate(() => accept_repair(patient, farm, listed, 0))
    if reply.end is :status(200) {
      expect column(owner, farm, "repaired_mm", that_weekend) == "20.1 0.0 0.0"
    }

    expect accept_repair(patient, farm, listed, 0).status() == 200
    expect decisions_of(owner, farm).int_at("decisions.size") == 1
  })
}
