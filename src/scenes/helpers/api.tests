// Runs the real server on a simulated network, disk and clock, calls its routes and reads their
// replies. Every file in scenes/ shares these.
import json
import server/scenarios { Reply, TestClient, anonymous, as_user }
import /src/main
import ./rain { day_of }

pub fn with_server(scene: fn()) {
  scenarios.run(main.main, settings: ["OWNER_NAME=olive", "OWNER_PASSWORD=olive password"], scene)
}

// Accounts

pub fn log_in(name: Str) -> TestClient {
  as_user(name)
    .with_login(anonymous().post("/login", "name={name}&password={name}+password", :form))
}

pub fn hire(owner: TestClient, name: Str) -> Reply {
  owner.post("/staff", json.object().put("name", name).put("password", "{name} password").finish())
}

pub fn new_staff(owner: TestClient, name: Str) -> TestClient {
  expect hire(owner, name).status() == 201
  log_in(name)
}

// Gauges and their readings

pub fn gauge_form(name: Str, latitude: F64) -> Text {
  json.object().put("name", name).put("latitude", latitude).put("longitude", 176.8).finish()
}

pub fn add_gauge(client: TestClient, name: Str, latitude: F64 = -39.5) -> Text {
  client.post("/gauges", gauge_form(name, latitude)).text_at("id")
}

pub fn upload(client: TestClient, gauge: Str, rows: Str, query: Str = "") -> Reply {
  client.post("/gauges/{gauge}/readings{query}", "date,rain_mm\n{rows}", :text)
}

// One column of a gauge's readings, such as "1.5 null 0.0".
pub fn column(client: TestClient, gauge: Str, name: Str, query: Str = "") -> Text {
  reply = client.get("/gauges/{gauge}/readings{query}")
  List.filled_by(reply.int_at("days.size"), at => reply.json_at("days.{at}.{name}")).join(" ")
}

// Stock and quotes

pub fn restock(owner: TestClient, litres: List<Int>) -> Reply {
  owner.put("/tanks", json.object().put("litres", litres).finish())
}

pub data Home { roof_m2: Int = 200, daily_litres: Int = 405, max_empty_days: Int = 0 }

pub fn quote_form(gauge: Str, home: Home) -> Text {
  json.object()
    .put("customer", "Hemi")
    .put("gauge", gauge)
    .put("roof_m2", home.roof_m2)
    .put("daily_litres", home.daily_litres)
    .put("max_empty_days", home.max_empty_days)
    .finish()
}

pub fn post_quote(client: TestClient, gauge: Str, home: Home) -> Reply {
  client.post("/quotes", quote_form(gauge, home))
}

pub fn add_quote(client: TestClient, gauge: Str, home: Home) -> Text {
  post_quote(client, gauge, home).text_at("id")
}

pub fn close_quote(client: TestClient, quote: Str) -> Reply {
  client.post("/quotes/{quote}/close", "")
}

// The litres of the recommendation at this path, or the reason why it has none.
pub fn answer_at(reply: Reply, path: Str) -> Text {
  litres = reply.json_at("{path}.tank_litres")
  if litres == "null" { reply.text_at("{path}.why_none") } else { litres }
}

pub fn recommended(client: TestClient, quote: Str) -> Text {
  answer_at(client.get("/quotes/{quote}"), "recommendation")
}

// A quote's recommendation, its size if the missing days are left out, and its size if they're dry.
pub fn answers(quote: Reply) -> Text {
  ["recommendation", "if_missing_days_were_left_out", "if_missing_days_were_dry"]
    .map(field => answer_at(quote, field))
    .join(" ")
}

// A quote's recommendation, and its recorded, missing and estimated days.
pub fn standing(client: TestClient, quote: Str) -> Text {
  reply = client.get("/quotes/{quote}")
  days = ["recorded_days", "missing_days", "estimated_days"].map(field => reply.json_at(field))
  "{answer_at(reply, "recommendation")} {days.join(" ")}"
}

// The changes in a preview or a decision, such as "too_many_missing_days to 25000".
pub fn changes_at(reply: Reply, path: Str = "changes") -> Text {
  List
    .filled_by(reply.int_at("{path}.size"), at => {
      "{answer_at(reply, "{path}.{at}.before")} to {answer_at(reply, "{path}.{at}.after")}"
    })
    .join(", ")
}

// Repairs and decisions

pub fn repairs_of(client: TestClient, gauge: Str) -> Reply { client.get("/gauges/{gauge}/repairs") }

pub fn repair_path(gauge: Str, listed: Reply, at: Int) -> Text {
  "/gauges/{gauge}/repairs/{listed.text_at("repairs.{at}.id")}"
}

// Each proposal with the readings that it would leave, as in "weekend_total 2020-02-08 12.0 0.0".
pub fn proposed(client: TestClient, gauge: Str) -> List<Text> {
  listed = repairs_of(client, gauge)
  List.filled_by(listed.int_at("repairs.size"), at => {
    shown = client.get(repair_path(gauge, listed, at))
    after = List.filled_by(shown.int_at("days.size"), day => shown.json_at("days.{day}.after_mm"))
    "{shown.text_at("repair.kind")} {shown.text_at("repair.from")} {after.join(" ")}"
  })
}

pub fn accept_repair(client: TestClient, gauge: Str, listed: Reply, at: Int) -> Reply {
  seen = json.object().put("preview", listed.text_at("repairs.{at}.preview")).finish()
  client.post("{repair_path(gauge, listed, at)}/accept", seen)
}

pub fn accept_first_repair(owner: TestClient, gauge: Str) {
  expect accept_repair(owner, gauge, repairs_of(owner, gauge), 0).status() == 200
}

pub fn reject_repair(client: TestClient, gauge: Str, listed: Reply, at: Int) -> Reply {
  client.post("{repair_path(gauge, listed, at)}/reject", "")
}

pub fn accept_weekends(client: TestClient, gauge: Str) -> Reply {
  client.post("/gauges/{gauge}/weekends/accept", "")
}

pub fn decisions_of(client: TestClient, gauge: Str) -> Reply {
  client.get("/gauges/{gauge}/decisions")
}

// Estimates

pub fn offer_for(client: TestClient, gauge: Str) -> Reply {
  client.get("/gauges/{gauge}/estimates")
}

pub fn accept_estimates(client: TestClient, gauge: Str, offer: Reply) -> Reply {
  seen = json.object().put("preview", offer.text_at("preview")).finish()
  client.post("/gauges/{gauge}/estimates/accept", seen)
}

// An offer's days in runs of the same estimate, such as "2020-03-01 30x4.8, 2020-03-31 1x3.6".
pub fn runs_in(offer: Reply) -> Text {
  days = List.filled_by(offer.int_at("days.size"), at => {
    date = offer.text_at("days.{at}.date")
    (date, offer.json_at("days.{at}.estimate_mm"), day_of(date) - at)
  })

  days.chunks_by(day => (day.1, day.2)).map(run => "{run[0].0} {run.size}x{run[0].1}").join(", ")
}
