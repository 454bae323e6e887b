// What a repair's preview, and the overview, say would change.
import server/scenarios
import ./helpers/api {
  Home, accept_repair, accept_weekends, add_quote, answer_at, changes_at, close_quote, log_in,
  quote_form, recommended, repairs_of, restock, standing, with_server,
}
import ./helpers/cases { Case, cottage, relaxed_cottage, set_up, two_faults }
import ./helpers/rain { dry_winter, in_2020 }

with scenarios

// The farm's dry spell is 59 readings, with 20.1 mm after the first 27. That takes 3,990 L. With
// the weekend's two days back it takes 4,190 L, and without the false zero, 100 L less. With the
// missing days dry, it always takes 4,190 L.
test "a preview shows the open quotes whose tank would change, and no others" {
  with_server(() => {
    owner = log_in("olive")
    farm = set_up(owner, Case { ..two_faults, stock: [3900, 4000, 4200] }).farm
    (affected, _relaxed, closed) = (
      add_quote(owner, farm, cottage),
      add_quote(owner, farm, relaxed_cottage),
      add_quote(owner, farm, cottage),
    )
    _ = close_quote(owner, closed)

    listed = repairs_of(owner, farm)
    expect listed.int_at("repairs.0.changes.size") == 1
    expect listed.text_at("repairs.0.changes.0.quote") == affected
    expect answer_at(listed, "repairs.0.changes.0.before") == "too_many_missing_days"
    expect answer_at(listed, "repairs.0.changes.0.after") == "4200"
    expect listed.int_at("repairs.1.changes.size") == 0
    expect recommended(owner, affected) == "too_many_missing_days"

    // A change of reason is a change.
    _ = restock(owner, [4000])
    listed_again = repairs_of(owner, farm)
    expect listed_again.text_at("repairs.0.changes.0.before.why_none") == "too_many_missing_days"
    expect listed_again.text_at("repairs.0.changes.0.after.why_none") == "no_size_is_enough"
    expect listed_again.int_at("repairs.1.changes.size") == 0

    _ = restock(owner, [3900, 4200])
    listed_last = repairs_of(owner, farm)
    expect listed_last.int_at("repairs.0.changes.size") == 0
    expect answer_at(listed_last, "repairs.1.changes.0.before") == "4200"
    expect answer_at(listed_last, "repairs.1.changes.0.after") == "too_many_missing_days"
  })
}

// The last rain before the dry spell fell on Saturday 31 May, and was written on Monday.
test "a repair can take a quote from one tank to another" {
  with_server(() => {
    owner = log_in("olive")
    farm = set_up(owner, Case {
      farm: dry_winter.on("2025-05-31", "0 0 20"),
      nearby: dry_winter,
      stock: [6000, 6200],
      quotes: [],
    }).farm

    quote = add_quote(owner, farm, cottage)
    listed = repairs_of(owner, farm)
    expect answer_at(listed, "repairs.0.changes.0.before") == "6000"
    expect answer_at(listed, "repairs.0.changes.0.after") == "6200"
    expect accept_repair(owner, farm, listed, 0).status() == 200
      and recommended(owner, quote) == "6200"
  })
}

test "the overview shows what each gauge's repairs would do together" {
  with_server(() => {
    owner = log_in("olive")
    farm = set_up(owner, Case { ..two_faults, stock: [3900, 4000, 4200] }).farm
    _ = add_quote(owner, farm, cottage)
    overview = owner.get("/review")
    expect overview.int_at("gauges.0.proposed_repairs") == 0
    expect overview.text_at("gauges.2.id") == farm
      and overview.int_at("gauges.2.proposed_repairs") == 2
    expect answer_at(overview, "gauges.2.changes_if_all_accepted.0.before")
      == "too_many_missing_days"
    expect answer_at(overview, "gauges.2.changes_if_all_accepted.0.after") == "4200"

    // With each of these, one repair would change the quote, but the other takes that back.
    for litres in [[4100, 4200], [3900, 4200]] {
      _ = restock(owner, litres)
      expect owner.get("/review").int_at("gauges.2.changes_if_all_accepted.size") == 0
    }
  })
}

test "a quote that's moved to another gauge leaves the first one's previews" {
  with_server(() => {
    owner = log_in("olive")
    district = set_up(owner, Case { farm: in_2020(6).on("2020-02-29", "_ _ 12") })
    listed = repairs_of(owner, district.farm)
    expect changes_at(listed, "repairs.0.changes") == "too_many_missing_days to 25000"

    moved = quote_form(district.neighbours[0], Home {})
    expect owner.put("/quotes/{district.quote()}", moved).status() == 200
    expect standing(owner, district.quote()) == "25000 366 0 0"
    expect changes_at(repairs_of(owner, district.farm), "repairs.0.changes") == ""

    refused = accept_repair(owner, district.farm, listed, 0)
    expect refused.status() == 409 and refused.text_at("error") == "stale_preview"
    expect accept_weekends(owner, district.farm).body == `{"accepted":1,"left":0}`
  })
}
