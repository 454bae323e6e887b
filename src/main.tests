// These tests run the real server on a simulated network, disk and clock.
import json
import server/access_test { Customer }
import server/request_search
import server/scenarios { Reply, TestClient, anonymous, as_user, kill, start }

with scenarios

fn with_server(scene: fn()) {
  scenarios.run(main, settings: ["OWNER_NAME=olive", "OWNER_PASSWORD=olive password"], scene)
}

fn log_in(name: Str) -> TestClient {
  as_user(name)
    .with_login(anonymous().post("/login", "name={name}&password={name}+password", :form))
}

fn gauge_form(name: Str, latitude: F64) -> Text {
  json.object().put("name", name).put("latitude", latitude).put("longitude", 176.8).finish()
}

fn add_gauge(client: TestClient, name: Str, latitude: F64 = -39.5) -> Text {
  client.post("/gauges", gauge_form(name, latitude)).text_at("id")
}

test "a gauge can be added and corrected, and survives a crash" {
  with_server(() => {
    owner = log_in("olive")
    id = add_gauge(owner, "Top padock")
    expect owner.put("/gauges/{id}", gauge_form("Top paddock", -39.6)).status() == 200
    expect owner.put("/gauges/other", gauge_form("Top paddock", -39.6)).status() == 404
    expect owner.post("/gauges", gauge_form("Nowhere", 176.8)).status() == 400

    kill()
    start([])
    expect owner.get("/gauges").int_at("gauges.size") == 1
    expect owner.get("/gauges").text_at("gauges.0.name") == "Top paddock"
    expect anonymous().get("/gauges").status() == 401
  })
}

// The next two tests find each route by themselves. This gives them people, and something to work
// on.
fn set_up(name: Str) -> Customer {
  owner = log_in("olive")
  _ = add_gauge(owner, "{name}'s farm")
  Customer { people: [owner] }
}

// Everyone works for one installer, so they share all the data.
test "strangers can see and change nothing" {
  set_time_limit(5m)
  access_test.run(with_server, set_up, [:shared("/*")])
}

// This sends thousands of generated requests, and fails if one breaks a rule in state.stet, causes
// a panic or gets a 500.
test "no sequence of requests breaks a rule" (seed: request_search.Seed) {
  request_search.run(with_server, seed, set_up)
}
