// The tests that find each route by themselves. Those about one subject are in scenes/.
import json
import server/access_test { Customer }
import server/request_search
import server/scenarios { as_user }
import ./scenes/helpers/api {
  accept_estimates, accept_repair, accept_weekends, add_gauge, add_quote, log_in, new_staff,
  offer_for, reject_repair, repairs_of, restock, upload, with_server,
}
import ./scenes/helpers/cases { cottage }
import ./scenes/helpers/rain { Rain }

with scenarios

// Gives the tests people, and something to work on.
fn add_customer(name: Str) -> Customer {
  owner = log_in("olive")
  same_password =
    json.object().put("old_password", "{name} password").put("password", "{name} password").finish()
  staff = as_user(name).with_login(new_staff(owner, name).post("/password", same_password))
  _ = restock(owner, [3000, 5000, 6200, 9000])

  summer = Rain("2025-10-02", "2026-04-01", 2).rows()

  // The last gauge has three false zeros and a gap, and gets a weekend total. It's far from the
  // other set-ups' gauges.
  gauges = ["9", "9", "0"].map(rain => {
    gauge =
      add_gauge(staff, "{name}'s farm", -40.0 - F64(staff.get("/quotes").int_at("quotes.size")))
    _ = upload(staff, gauge, if rain == "0" { summer } else { "{summer}\n2026-04-02,2" })
    _ = upload(staff, gauge, [14, 16, 18].map(day => "2026-04-{day},{rain}").join("\n"))
    gauge
  })

  farm = gauges[2]
  _ = add_quote(staff, farm, cottage)
  _ = upload(staff, farm, "2025-10-04,\n2025-10-05,\n2025-10-06,6", "?replace=true")
  expect accept_weekends(owner, farm).int_at("accepted") == 1
  listed = repairs_of(owner, farm)
  _ = accept_repair(owner, farm, listed, 0)
  _ = reject_repair(owner, farm, listed, 1)
  expect accept_estimates(owner, farm, offer_for(owner, farm)).status() == 200
  Customer {
    people: [owner, staff],
    refused: [
      (staff, "/staff/*"),
      (staff, "PUT /tanks"),
      (staff, "POST /gauges/:gauge/repairs/*"),
      (staff, "POST /gauges/:gauge/weekends/accept"),
      (staff, "POST /gauges/:gauge/estimates/accept"),
      (staff, "DELETE /gauges/:gauge/estimates"),
    ],
  }
}

// Everyone works for one installer, so they share all the data.
test "strangers are kept out, and staff can't use the owner's routes" {
  set_time_limit(5m)
  access_test.run(with_server, add_customer, [:shared("/*")])
}

// This sends thousands of generated requests, and fails if one breaks a rule in state.stet, causes
// a panic or gets a 500.
test "no sequence of requests breaks a rule" (seed: request_search.Seed) {
  request_search.run(with_server, seed, add_customer)
}
