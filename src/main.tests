// These tests run the real server on a simulated network, disk and clock.
import json
import server/access_test { Customer }
import server/request_search
import server/scenarios { Reply, TestClient, anonymous, as_user, kill, start }

with scenarios

fn with_server(scene: fn()) {
  scenarios.run(main, settings: ["OWNER_NAME=olive", "OWNER_PASSWORD=olive password"], scene)
}

fn log_in(name: Str) -> TestClient {
  as_user(name)
    .with_login(anonymous().post("/login", "name={name}&password={name}+password", :form))
}

fn hire(owner: TestClient, name: Str) -> Reply {
  owner.post("/staff", json.object().put("name", name).put("password", "{name} password").finish())
}

fn new_staff(owner: TestClient, name: Str) -> TestClient {
  expect hire(owner, name).status() == 201
  log_in(name)
}

fn gauge_form(name: Str, latitude: F64) -> Text {
  json.object().put("name", name).put("latitude", latitude).put("longitude", 176.8).finish()
}

fn add_gauge(client: TestClient, name: Str, latitude: F64 = -39.5) -> Text {
  client.post("/gauges", gauge_form(name, latitude)).text_at("id")
}

test "a gauge can be added and corrected, and survives a crash" {
  with_server(() => {
    owner = log_in("olive")
    id = add_gauge(owner, "Top padock")
    expect owner.put("/gauges/{id}", gauge_form("Top paddock", -39.6)).status() == 200
    expect owner.put("/gauges/other", gauge_form("Top paddock", -39.6)).status() == 404
    expect owner.post("/gauges", gauge_form("Nowhere", 176.8)).status() == 400

    kill()
    start([])
    expect owner.get("/gauges").int_at("gauges.size") == 1
    expect owner.get("/gauges").text_at("gauges.0.name") == "Top paddock"
    expect anonymous().get("/gauges").status() == 401
  })
}

test "only the owner adds and removes staff" {
  with_server(() => {
    owner = log_in("olive")
    sam_id = hire(owner, "sam").text_at("id")
    sam = log_in("sam")
    expect sam.get("/gauges").status() == 200
    expect hire(sam, "tui").status() == 403
    expect hire(owner, "sam").status() == 409
    expect owner.get("/staff").int_at("staff.size") == 2

    expect sam.delete("/staff/{sam_id}").status() == 403
    expect owner.delete("/staff/{sam_id}").status() == 204
    expect owner.delete("/staff/{sam_id}").status() == 404
    expect sam.get("/gauges").status() == 401
    expect owner.delete("/staff/{owner.get("/staff").text_at("staff.0.id")}").status() == 409
  })
}

test "staff can replace the password that the owner gave them" {
  with_server(() => {
    sam = new_staff(log_in("olive"), "sam")
    expect sam.post("/password", `{"old_password":"sam password","password":"known only to sam"}`)
        .status()
      == 200
    expect anonymous().post("/login", "name=sam&password=sam+password", :form).status() == 401
    expect anonymous().post("/login", "name=sam&password=known+only+to+sam", :form).status() == 200
  })
}

// The next two tests find each route by themselves. This gives them people, and something to work
// on.
fn set_up(name: Str) -> Customer {
  owner = log_in("olive")
  same_password =
    json.object().put("old_password", "{name} password").put("password", "{name} password").finish()
  staff = as_user(name).with_login(new_staff(owner, name).post("/password", same_password))
  _ = add_gauge(staff, "{name}'s farm")
  Customer { people: [owner, staff], refused: [(staff, "/staff/*")] }
}

// Everyone works for one installer, so they share all the data.
test "strangers are kept out, and staff can't use the owner's routes" {
  set_time_limit(5m)
  access_test.run(with_server, set_up, [:shared("/*")])
}

// This sends thousands of generated requests, and fails if one breaks a rule in state.stet, causes
// a panic or gets a 500.
test "no sequence of requests breaks a rule" (seed: request_search.Seed) {
  request_search.run(with_server, seed, set_up)
}
