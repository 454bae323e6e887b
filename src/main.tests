// These tests run the real server on a simulated network, disk and clock.
import json
import tasks
import time
import server/access_test { Customer }
import server/request_search
import server/scenarios { Reply, TestClient, anonymous, as_user, kill, start }
import ./scenes/helpers/api {
  add_gauge, changes_at, runs_in, standing, repair_path, answer_at, answers, column, gauge_form,
  log_in, new_staff, recommended, upload, with_server,
}
import ./scenes/helpers/cases { that_weekend }

with scenarios

// Rows for 2025, in which it rains 20 mm a day until June and from August. Those two months are
// dry, apart from `winter`, which has the cell for some of their dates.
fn year_of_rows(winter: [(Str, Str)] = []) -> Text {
  dates =
    time.Date { year: 2025, month: 1, day: 1 }.through(time.Date { year: 2025, month: 12, day: 31 })
  dates
    .map(date => {
      usual = if date.month is 6 | 7 { "0" } else { "20" }
      "{date},{winter.first_where(((day, _)) => "2025-{day}" == "{date}")?.1 else usual}"
    })
    .join("\n")
}

// Each millimeter on this roof is a day's use, so 61 dry days take a tank of 6,200 L.
fn quote_form(gauge: Str, max_empty_days: Int = 0) -> Text {
  json.object()
    .put("customer", "Hemi")
    .put("gauge", gauge)
    .put("roof_m2", 100)
    .put("daily_litres", 100)
    .put("max_empty_days", max_empty_days)
    .finish()
}

fn add_quote(client: TestClient, gauge: Str, max_empty_days: Int = 0) -> Text {
  client.post("/quotes", quote_form(gauge, max_empty_days)).text_at("id")
}

fn restock(owner: TestClient, litres: Str = "[3000,5000,6200,9000]") -> Reply {
  owner.put("/tanks", "\{\"litres\":{litres}}")
}

// In the usual weather, January and February are dry, and every other day has 5 mm.
fn usual_mm(date: time.Date) -> Int {
  if date.month <= 2 { 0 } else { 5 }
}

// Rows from the start of 2019, each with the cell that the farmer wrote for its date.
fn rows_until(last: Str, cell: fn(time.Date) -> Text) -> Text {
  time.Date { year: 2019, month: 1, day: 1 }.through(
    time.Date.parse(last) else panic("that's not a date")
  )
    .map(date => "{date},{cell(date)}")
    .join("\n")
}

fn usual_rows_without(is_blank: fn(time.Date) -> Bool) -> Text {
  rows_until("2021-12-31", date => if is_blank(date) { "" } else { "{usual_mm(date)}" })
}

// Two neighbours had 20 mm on Saturday 28 June, and 10 mm on Wednesday 16 July.
const neighbours_winter: [(Str, Str)] = [("06-28", "20"), ("07-16", "10")]

// The farmer wrote the first on Monday, and has a zero for the second.
const farm_winter: [(Str, Str)] = [("06-28", ""), ("06-29", ""), ("06-30", "20.1")]

fn gauge_with(client: TestClient, name: Str, latitude: F64, winter: [(Str, Str)]) -> Text {
  gauge = add_gauge(client, name, latitude)
  expect upload(client, gauge, year_of_rows(winter)).status() == 200
  gauge
}

// Returns the farm's gauge.
fn add_district(client: TestClient) -> Text {
  _ = gauge_with(client, "North", -39.4, neighbours_winter)
  _ = gauge_with(client, "South", -39.7, neighbours_winter)
  gauge_with(client, "Farm", -39.5, farm_winter)
}

fn accept(client: TestClient, gauge: Str, listed: Reply, at: Int) -> Reply {
  seen = json.object().put("preview", listed.text_at("repairs.{at}.preview")).finish()
  client.post("{repair_path(gauge, listed, at)}/accept", seen)
}

fn reject(client: TestClient, gauge: Str, listed: Reply, at: Int) -> Reply {
  client.post("{repair_path(gauge, listed, at)}/reject", "")
}

// Rows for June 2025 up to the day `last`, with five falls that are dated this many days early.
fn june_rows(last: Size, days_early: Int) -> Text {
  falls = Map.of_pairs([(4, 10), (7, 20), (11, 15), (14, 30), (18, 12)])
  List.filled_by(last, at => "{at + 1}/6/2025,{falls.get(at + 1 + days_early) else 0}").join("\n")
}

// Returns a gauge that's a day ahead of its two neighbours, and whose record ends on a wet day.
fn add_early_gauge(client: TestClient) -> Text {
  for latitude in [-39.491, -39.518] {
    expect upload(client, add_gauge(client, "Neighbour", latitude), june_rows(21, 0)).status()
      == 200
  }

  farm = add_gauge(client, "Farm")
  expect upload(client, farm, june_rows(17, 1)).status() == 200
  farm
}

data District { farm: Text, neighbours: List<Text>, quote: Text }

fn District.offer(self, client: TestClient) -> Reply { client.get("/gauges/{@farm}/estimates") }

fn District.accept(self, client: TestClient, offer: Reply) -> Reply {
  seen = json.object().put("preview", offer.text_at("preview")).finish()
  client.post("/gauges/{@farm}/estimates/accept", seen)
}

// The dates of the Saturday and Sunday before this Monday, which are blank, and of its total.
fn unread_weekend(monday: Str, total: Str) -> List<(Text, Text)> {
  day = (time.Date.parse(monday) else panic("that's not a date")).day_number()
  [2, 1, 0].map(ago => {
    ("{time.Date.from_day_number(day - ago)}", if ago == 0 { "{total}" } else { "" })
  })
}

fn thirsty_quote(owner: TestClient, gauge: Str, daily_litres: Int = 405) -> Text {
  form = json.object()
    .put("customer", "Hemi")
    .put("gauge", gauge)
    .put("roof_m2", 200)
    .put("daily_litres", daily_litres)
    .put("max_empty_days", 0)
  owner.post("/quotes", form.finish()).text_at("id")
}

fn thirsty_district(
  owner: TestClient,
  farm_rows: Str,
  nearby_rows: Str,
  daily_litres: Int = 405,
) -> District {
  _ = restock(owner, "[10000,15000,20000,25000,30000,50000]")
  neighbours = [-39.49, -39.51].map(latitude => add_gauge(owner, "Neighbour", latitude))
  for gauge in neighbours { expect upload(owner, gauge, nearby_rows).status() == 200 }
  farm = add_gauge(owner, "Farm")
  expect upload(owner, farm, farm_rows).status() == 200
  District { farm, neighbours, quote: thirsty_quote(owner, farm, daily_litres) }
}

// The farm has 6 mm when the neighbours have 5 mm, apart from three weekend totals in June 2020 and
// the `others`.
fn weekend_district(owner: TestClient, others: [(Text, Text)] = []) -> District {
  june = ["2020-06-08", "2020-06-15", "2020-06-22"].flat_map(monday => unread_weekend(monday, "18"))
  cells = Map.of_pairs(june + others)
  farm_rows = rows_until("2021-12-31", date => cells.get("{date}") else "{usual_mm(date) * 6 / 5}")
  thirsty_district(owner, farm_rows, usual_rows_without(_ => false))
}

fn District.accept_weekends(self, client: TestClient) -> Reply {
  client.post("/gauges/{@farm}/weekends/accept", "")
}

fn District.repairs(self, client: TestClient) -> Reply { client.get("/gauges/{@farm}/repairs") }

fn District.decisions(self, client: TestClient) -> Reply { client.get("/gauges/{@farm}/decisions") }

const june_weekends = [
  "?from=2020-06-06&to=2020-06-08",
  "?from=2020-06-13&to=2020-06-15",
  "?from=2020-06-20&to=2020-06-22",
]

test "only the owner accepts weekend totals in one go, and each is an ordinary decision" {
  with_server(() => {
    owner = log_in("olive")
    sam = new_staff(owner, "sam")
    district = weekend_district(owner)
    expect standing(sam, district.quote) == "25000 1090 6 0"
    expect district.accept_weekends(sam).status() == 403
    listed = district.repairs(sam)
    expect listed.int_at("repairs.size") == 3
    accepted = district.accept_weekends(owner)
    expect accepted.status() == 200 and accepted.body == `{"accepted":3,"left":0}`

    kill()
    start([])
    for days in june_weekends {
      expect column(sam, district.farm, "repaired_mm", days) == "6.0 6.0 6.0"
      expect column(sam, district.farm, "uploaded_mm", days) == "null null 18.0"
    }

    expect standing(sam, district.quote) == "25000 1096 0 0"
    decided = district.decisions(sam)
    expect decided.int_at("decisions.size") == 3
    for at, saturday in ["2020-06-06", "2020-06-13", "2020-06-20"] {
      expect decided.text_at("decisions.{at}.from") == saturday
      expect decided.text_at("decisions.{at}.repair") == listed.text_at("repairs.{at}.id")
      expect decided.text_at("decisions.{at}.verdict") == "accepted"
      expect decided.text_at("decisions.{at}.by") == "olive"
      expect decided.json_at("decisions.{at}.changes") == "[]"
    }

    expect district.accept_weekends(owner).body == `{"accepted":0,"left":0}`
    expect district.decisions(sam).body == decided.body
    expect District { ..district, farm: "other" }.accept_weekends(owner).status() == 404
  })
}

// This weekend ends the summer's drought, so the tank depends on it.
fn end_of_drought() -> List<(Text, Text)> { unread_weekend("2020-03-02", "12") }

test "a weekend total that changes a recommendation is left for the owner" {
  with_server(() => {
    owner = log_in("olive")
    district = weekend_district(owner, end_of_drought())
    listed = district.repairs(owner)
    expect changes_at(listed, "repairs.0.changes") == "too_many_missing_days to 25000"
    expect district.accept_weekends(owner).body == `{"accepted":3,"left":1}`
    expect standing(owner, district.quote) == "too_many_missing_days 1094 2 0"
    expect accept(owner, district.farm, listed, 0).status() == 200
    expect standing(owner, district.quote) == "25000 1096 0 0"
  })
}

test "with no open quote, every weekend total is accepted" {
  with_server(() => {
    owner = log_in("olive")
    district = weekend_district(owner, end_of_drought())
    expect owner.post("/quotes/{district.quote}/close", "").status() == 200
    expect district.accept_weekends(owner).body == `{"accepted":4,"left":0}`
    expect standing(owner, district.quote) == "too_many_missing_days 1088 8 0"
  })
}

test "a blank and a rejected weekend total aren't accepted with the others" {
  with_server(() => {
    owner = log_in("olive")
    district = weekend_district(owner, [("2020-07-15", "0")])
    listed = district.repairs(owner)
    expect listed.text_at("repairs.3.kind") == "blanks_as_zero"
    expect changes_at(listed, "repairs.3.changes") == ""
    expect reject(owner, district.farm, listed, 1).text_at("from") == "2020-06-13"

    expect district.accept_weekends(owner).body == `{"accepted":2,"left":0}`
    expect district.repairs(owner).json_at("repairs") == "[{listed.json_at("repairs.3")}]"
    expect column(owner, district.farm, "repaired_mm", june_weekends[1]) == "null null 18.0"
  })
}

test "a shift isn't accepted with the weekend totals" {
  with_server(() => {
    owner = log_in("olive")
    farm = add_early_gauge(owner)
    expect owner.post("/gauges/{farm}/weekends/accept", "").body == `{"accepted":0,"left":0}`
    expect owner.get("/gauges/{farm}/repairs").text_at("repairs.0.kind") == "dated_a_day_early"
  })
}

test "an upload undoes just one of the weekend totals that were accepted together" {
  with_server(() => {
    owner = log_in("olive")
    sam = new_staff(owner, "sam")
    district = weekend_district(owner)
    _ = district.accept_weekends(owner)
    expect upload(sam, district.farm, "2020-06-15,21", "?replace=true").status() == 403
    expect upload(owner, district.farm, "2020-06-15,21", "?replace=true").int_at("repairs_undone")
      == 1
    expect june_weekends.map(days => column(sam, district.farm, "repaired_mm", days))
      == ["6.0 6.0 6.0", "null null 21.0", "6.0 6.0 6.0"]

    expect district.accept_weekends(owner).body == `{"accepted":1,"left":0}`
    expect column(sam, district.farm, "repaired_mm", june_weekends[1]) == "7.0 7.0 7.0"
  })
}

// The dry spell takes 6,200 L, or 200 L less for each of its weekends that's left out.
test "of two weekend totals that change a recommendation only together, the later is left" {
  with_server(() => {
    owner = log_in("olive")
    for latitude in [-39.4, -39.7] { _ = gauge_with(owner, "Neighbour", latitude, []) }
    blanks: [(Str, Str)] = [("06-14", ""), ("06-15", ""), ("07-12", ""), ("07-13", "")]
    farm = gauge_with(owner, "Farm", -39.5, blanks)
    _ = restock(owner, "[6000,6200]")
    (_relaxed, quote) = (add_quote(owner, farm, 30), add_quote(owner, farm))
    listed = owner.get("/gauges/{farm}/repairs")
    for at in 0..2 { expect changes_at(listed, "repairs.{at}.changes") == "" }

    expect owner.post("/gauges/{farm}/weekends/accept", "").body == `{"accepted":1,"left":1}`
    expect recommended(owner, quote) == "too_many_missing_days"
    left = owner.get("/gauges/{farm}/repairs")
    expect left.text_at("repairs.0.from") == "2025-07-12"
    expect changes_at(left, "repairs.0.changes") == "too_many_missing_days to 6200"
  })
}

// Without its estimates, the quote would have too many missing days either way.
test "weekend totals are judged with the estimates that are in use" {
  with_server(() => {
    owner = log_in("olive")
    away = List.filled_by<(Text, Text)>(31, at => ("2021-03-{(at + 1).zero_pad(2)}", ""))
    district = weekend_district(owner, end_of_drought() + away)
    expect changes_at(district.repairs(owner), "repairs.0.changes") == ""
    expect district.accept(owner, district.offer(owner)).status() == 200
    expect district.accept_weekends(owner).body == `{"accepted":3,"left":1}`
    expect standing(owner, district.quote) == "too_many_missing_days 1063 2 31"
  })
}

test "ten years of weekend totals, with five open quotes, take one call" {
  set_time_limit(120s)
  with_server(() => {
    owner = log_in("olive")
    dates = time.Date { year: 2012, month: 1, day: 3 }.through(time.Date {
      year: 2021,
      month: 12,
      day: 31,
    })

    farm_rows = dates.map(date => match date.weekday() {
      6 | 7 => "{date},"
      1 => "{date},18"
      else => "{date},6"
    })

    district =
      thirsty_district(owner, farm_rows.join("\n"), dates.map(date => "{date},5").join("\n"))
    var quotes: List<Text> = [district.quote]
    for _ in 0..4 { quotes.push(thirsty_quote(owner, district.farm)) }
    for quote in quotes { expect standing(owner, quote) == "10000 2609 1042 0" }
    expect district.accept_weekends(owner).body == `{"accepted":521,"left":0}`
    for quote in quotes { expect standing(owner, quote) == "10000 3651 0 0" }
  })
}

test "two calls at once accept each weekend total once, and leave other gauges alone" {
  with_server(() => {
    owner = log_in("olive")
    farm = add_district(owner)
    other = gauge_with(owner, "Next farm", -39.51, farm_winter)
    bodies = simulate(only: [], () => tasks.map_index(2, _ => {
      owner.post("/gauges/{farm}/weekends/accept", "").body
    }))

    expect bodies.sorted() == [`{"accepted":0,"left":0}`, `{"accepted":1,"left":0}`]
    expect owner.get("/gauges/{farm}/decisions").int_at("decisions.size") == 1
    expect column(owner, other, "repaired_mm", that_weekend) == "null null 20.1"
  })
}

test "a quote that's added while weekend totals are accepted is never changed unseen" {
  with_server(() => {
    owner = log_in("olive")
    farm = add_district(owner)
    _ = restock(owner, "[4000,4200]")
    replies = simulate(only: [], () => tasks.map_index(2, at => {
      if at == 0 {
        owner.post("/gauges/{farm}/weekends/accept", "")
      } else {
        owner.post("/quotes", quote_form(farm))
      }
    }))

    first_given = answer_at(replies[1], "recommendation")
    expect recommended(owner, replies[1].text_at("id")) == first_given
    expect (replies[0].int_at("accepted"), first_given) is (1, "4200")
      | (0, "too_many_missing_days")
  })
}

test "whatever fails, weekend totals are saved together, and a retry gets the same counts" {
  with_server(() => {
    owner = log_in("olive")
    district = weekend_district(owner)
    patient = owner.with_header("idempotency-key", "k")
    reply = simulate(() => district.accept_weekends(patient))
    saved = district.decisions(owner).int_at("decisions.size")
    expect saved == 3 or saved == 0 and reply.end is not :status(200)

    expect district.accept_weekends(patient).body == `{"accepted":3,"left":0}`
    expect district.decisions(owner).int_at("decisions.size") == 3
  })
}

// Rows for 2020, which is dry until March and then has `usual` each day. Each of the `others` has a
// date and the readings from then on, with _ for a blank, as in ("02-08", "_ _ 12").
fn rows_for_2020(usual: Str, others: [(Str, Str)]) -> Text {
  var cells = Map<Int, Text>()
  for (from, readings) in others {
    first = time.Date.parse("2020-{from}") else panic("that's not a date")
    for at, word in readings.words().list() {
      cells[first.day_number() + at] = word.replace("_", "")
    }
  }

  time.Date { year: 2020, month: 1, day: 1 }.through(time.Date { year: 2020, month: 12, day: 31 })
    .map(date => {
      "{date},{cells.get(date.day_number()) else if date.month <= 2 { "0" } else { "{usual}" }}"
    })
    .join("\n")
}

fn district_in_2020(
  owner: TestClient,
  nearby: [(Str, Str)],
  farm: [(Str, Str)],
  daily_litres: Int = 550,
  usual_nearby: Str = "5",
) -> District {
  thirsty_district(
    owner,
    rows_for_2020("6", farm),
    rows_for_2020(usual_nearby, nearby),
    daily_litres,
  )
}

// Each proposal with the readings that it would leave, as in "weekend_total 02-08 12.0 0.0 0.0".
fn District.proposed(self, client: TestClient) -> List<Text> {
  listed = @repairs(client)
  List.filled_by(listed.int_at("repairs.size"), at => {
    shown = client.get(repair_path(@farm, listed, at))
    after = List.filled_by(shown.int_at("days.size"), day => shown.json_at("days.{day}.after_mm"))
    from = shown.text_at("repair.from")
    "{shown.text_at("repair.kind")} {from.trim_prefix("2020-")} {after.join(" ")}"
  })
}

fn District.accept_first_repair(self, owner: TestClient) {
  expect accept(owner, @farm, @repairs(owner), 0).status() == 200
}

test "a weekend total whose rejection staff withdrew is only accepted by itself" {
  with_server(() => {
    owner = log_in("olive")
    sam = new_staff(owner, "sam")
    district = district_in_2020(owner, [], [("06-06", "_ _ 18"), ("06-13", "_ _ 18")], 405)
    expect reject(owner, district.farm, district.repairs(owner), 0).status() == 200
    for total in [19, 18] {
      expect upload(sam, district.farm, "2020-06-08,{total}", "?replace=true").status() == 200
    }

    kill()
    start([])
    expect district.proposed(owner)
      == ["weekend_total 06-06 6.0 6.0 6.0", "weekend_total 06-13 6.0 6.0 6.0"]
    expect district.accept_weekends(owner).body == `{"accepted":1,"left":1}`
    expect column(owner, district.farm, "repaired_mm", june_weekends[0]) == "null null 18.0"
    expect district.accept_weekends(owner).body == `{"accepted":0,"left":1}`

    district.accept_first_repair(owner)
    expect column(owner, district.farm, "repaired_mm", june_weekends[0]) == "6.0 6.0 6.0"
  })
}

test "a rejected weekend total is left even if it comes back with other days and amounts" {
  (rejected, later) = each(("_ _ 18", "6 _ 12"), ("6 _ 12", "_ _ 18"))
  with_server(() => {
    owner = log_in("olive")
    district = district_in_2020(owner, [], [("06-06", rejected)], 405)
    expect reject(owner, district.farm, district.repairs(owner), 0).status() == 200
    rows = rows_for_2020("6", [("06-06", later)])
    expect upload(owner, district.farm, rows, "?replace=true").status() == 200
    expect district.accept_weekends(owner).body == `{"accepted":0,"left":1}`
  })
}

test "a rejected blank, or another gauge's rejected total, doesn't hold a weekend total back" {
  with_server(() => {
    owner = log_in("olive")
    district = district_in_2020(owner, [], [("06-06", "0 0 6")], 405)
    expect district.proposed(owner) == ["blanks_as_zero 06-06 null null"]
    expect reject(owner, district.farm, district.repairs(owner), 0).status() == 200
    rows = rows_for_2020("6", [("06-06", "0 0 18")])
    other = add_gauge(owner, "Next farm")
    for gauge in [district.farm, other] {
      expect upload(owner, gauge, rows, "?replace=true").status() == 200
    }

    expect reject(owner, other, owner.get("/gauges/{other}/repairs"), 0).text_at("kind")
      == "weekend_total"
    expect district.accept_weekends(owner).body == `{"accepted":1,"left":0}`
  })
}

// The next two tests find each route by themselves. This gives them people, and something to work
// on.
fn set_up(name: Str) -> Customer {
  owner = log_in("olive")
  same_password =
    json.object().put("old_password", "{name} password").put("password", "{name} password").finish()
  staff = as_user(name).with_login(new_staff(owner, name).post("/password", same_password))
  _ = restock(owner)

  summer = time.Date { year: 2025, month: 10, day: 2 }.through(time.Date {
    year: 2026,
    month: 4,
    day: 1,
  })
    .map(date => "{date},2")
    .join("\n")

  // The last gauge has three false zeros and a gap, and gets a weekend total. It's far from the
  // other set-ups' gauges.
  gauges = ["9", "9", "0"].map(rain => {
    gauge =
      add_gauge(staff, "{name}'s farm", -40.0 - F64(staff.get("/quotes").int_at("quotes.size")))
    _ = upload(staff, gauge, if rain == "0" { summer } else { "{summer}\n2026-04-02,2" })
    _ = upload(staff, gauge, [14, 16, 18].map(day => "2026-04-{day},{rain}").join("\n"))
    gauge
  })

  farm = gauges[2]
  quote = add_quote(staff, farm)
  _ = upload(staff, farm, "2025-10-04,\n2025-10-05,\n2025-10-06,6", "?replace=true")
  expect owner.post("/gauges/{farm}/weekends/accept", "").int_at("accepted") == 1
  listed = owner.get("/gauges/{farm}/repairs")
  _ = accept(owner, farm, listed, 0)
  _ = reject(owner, farm, listed, 1)
  district = District { farm, neighbours: copy gauges[..2], quote }
  expect district.accept(owner, district.offer(owner)).status() == 200
  Customer {
    people: [owner, staff],
    refused: [
      (staff, "/staff/*"),
      (staff, "PUT /tanks"),
      (staff, "POST /gauges/:gauge/repairs/*"),
      (staff, "POST /gauges/:gauge/weekends/accept"),
      (staff, "POST /gauges/:gauge/estimates/accept"),
      (staff, "DELETE /gauges/:gauge/estimates"),
    ],
  }
}

// Everyone works for one installer, so they share all the data.
test "strangers are kept out, and staff can't use the owner's routes" {
  set_time_limit(5m)
  access_test.run(with_server, set_up, [:shared("/*")])
}

// This sends thousands of generated requests, and fails if one breaks a rule in state.stet, causes
// a panic or gets a 500.
test "no sequence of requests breaks a rule" (seed: request_search.Seed) {
  request_search.run(with_server, seed, set_up)
}
