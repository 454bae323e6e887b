// Runs the real server on a simulated network, disk and clock, calls its routes and reads their
// replies. Every file in scenes/ shares these.
import json
import server/scenarios { Reply, TestClient, anonymous, as_user }
import /src/main

pub fn with_server(scene: fn()) {
  scenarios.run(main.main, settings: ["OWNER_NAME=olive", "OWNER_PASSWORD=olive password"], scene)
}

// Accounts

pub fn log_in(name: Str) -> TestClient {
  as_user(name)
    .with_login(anonymous().post("/login", "name={name}&password={name}+password", :form))
}

pub fn hire(owner: TestClient, name: Str) -> Reply {
  owner.post("/staff", json.object().put("name", name).put("password", "{name} password").finish())
}

pub fn new_staff(owner: TestClient, name: Str) -> TestClient {
  expect hire(owner, name).status() == 201
  log_in(name)
}

// Gauges and their readings

pub fn gauge_form(name: Str, latitude: F64) -> Text {
  json.object().put("name", name).put("latitude", latitude).put("longitude", 176.8).finish()
}

pub fn add_gauge(client: TestClient, name: Str, latitude: F64 = -39.5) -> Text {
  client.post("/gauges", gauge_form(name, latitude)).text_at("id")
}

pub fn upload(client: TestClient, gauge: Str, rows: Str, query: Str = "") -> Reply {
  client.post("/gauges/{gauge}/readings{query}", "date,rain_mm\n{rows}", :text)
}

// One column of a gauge's readings, such as "1.5 null 0.0".
pub fn column(client: TestClient, gauge: Str, name: Str, query: Str = "") -> Text {
  reply = client.get("/gauges/{gauge}/readings{query}")
  List.filled_by(reply.int_at("days.size"), at => reply.json_at("days.{at}.{name}")).join(" ")
}
