// Tries the built server on its largest inputs. It's run in an empty folder, with the program's
// path in PROGRAM, a free port in PORT, and its address in URL.
import exec
import json { Json }
import random
import settings
import time
import unix
import web

data Login is Json { name: Text, password: Text }
data LoggedIn is Json { token: Text }
data Made is Json { id: Text }
data Proposal is Json { id: Text, preview: Text }
data Offer is Json { days: List<json.RawJson>, changes: List<json.RawJson>, preview: Text }
data Quote is Json { estimated_days: Int }
data Quotes is Json { quotes: List<Quote> }
data Proposals is Json { repairs: List<Proposal> }
data Tally is Json { accepted: Int, left: Int }

const owner = Login { name: "olive", password: "a long password" }

// Starts the server, and waits until it says that it's ready.
fn start() -> exec.Child {
  program = settings.program("PROGRAM") else panic("PROGRAM isn't set")
  options = exec.Start {
    output: :pipe,
    error: :inherit,
    overrides: exec.any_environment(),
    env: [
      exec.Variable { name: "OWNER_NAME", value: owner.name },
      exec.Variable { name: "OWNER_PASSWORD", value: owner.password },
    ],
  }

  :started(server) = exec.start(program, options) else panic("the server didn't start")
  if Exec.stream(server, :output)?.next() is none { panic("the server didn't start") }
  server
}

// Every day from 1850, with the same weather at each gauge.
fn longest_file(is_read: fn(time.Date) -> Bool) -> Text {
  var file = "date,rain_mm,notes\n", rng = random.new(1), in_gauge = 0
  for date in time.Date { year: 1850, month: 1, day: 1 }.through(time.Date {
    year: 2025,
    month: 12,
    day: 31,
  }) {
    if rng.chance(0.35) { in_gauge += rng.below(200) }
    if is_read(date) {
      file.add(
        "{date},{in_gauge / 10}.{in_gauge % 10},read at nine by the gate of the top paddock\n"
      )
      in_gauge = 0
    } else {
      file.add("{date},,away\n")
    }
  }

  file
}

fn add_gauge(api: web.Client, file: Str) -> Text {
  gauge =
    api.post_json<Made>("/gauges", `{"name":"Top paddock","latitude":-39.5,"longitude":176.8}`).id
  _ = timed("upload", () => api.post("/gauges/{gauge}/readings", :bytes("text/csv", file)))
  gauge
}

fn add_quotes(api: web.Client, gauge: Str, count: Int = 100) {
  for at in 0..count {
    quote = json.object()
      .put("customer", "Hemi")
      .put("gauge", gauge)
      .put("roof_m2", 150 + at)
      .put("daily_litres", 400)
      .put("max_empty_days", at % 10)
    _ = api.post_json<Made>("/quotes", quote.finish())
  }
}

// This gauge is read every day in 1850, and then only from Saturday to Tuesday. Its gaps aren't
// weekends, so no repair is proposed for them.
fn try_estimates(api: web.Client) {
  farm = add_gauge(api, longest_file(date => date.year == 1850 or date.weekday() is not 3..=5))
  add_quotes(api, farm)
  path: Url = "/gauges/{farm}/estimates"
  offer = timed("offer", () => api.get_json<Offer>(path))
  if offer.days.size < 20_000 or offer.changes.size < 50 { panic("the gaps weren't estimated") }
  seen = json.object().put("preview", offer.preview).finish()
  _ = timed("accept estimates", () => api.post("/gauges/{farm}/estimates/accept", :json(seen)))

  quotes = timed("estimated quotes", () => api.get_json<Quotes>("/quotes?limit=200")).quotes
  if quotes.count(quote => quote.estimated_days == offer.days.size) != 100 {
    panic("the estimates aren't in use")
  }

  _ = timed("estimated readings", () => api.get("/gauges/{farm}/readings"))
  _ = timed("estimated review", () => api.get("/review"))
  _ = timed("take back", () => api.request(path, web.Request { method: "DELETE" }))
}

fn accept_weekends(api: web.Client, what: Str, gauge: Str) -> Tally {
  post = web.Request { method: "POST" }
  json.decode<Tally>(timed(what, () => api.request("/gauges/{gauge}/weekends/accept", post)).body)
}

// From 1850 to 2025.
const all_weekends = 9_183

// The busy gauge has 100 open quotes, and all but one of its weekends are still proposed.
fn try_weekends(api: web.Client, busy: Str) {
  cut_short = accept_weekends(api, "weekends, with 100 quotes", busy)
  if cut_short != (Tally { accepted: 38, left: all_weekends - 39 }) {
    panic("it didn't stop at the limit {cut_short}")
  }

  lately = add_gauge(api, longest_file(date => date.year < 2016 or date.weekday() <= 5))
  add_quotes(api, lately, 5)
  ten_years = accept_weekends(api, "ten years of weekends, with 5 quotes", lately)
  if ten_years != (Tally { accepted: 522, left: 0 }) {
    panic("ten years didn't take one call {ten_years}")
  }

  unquoted = add_gauge(api, longest_file(date => date.weekday() <= 5))
  all = accept_weekends(api, "weekends, with no quotes", unquoted)
  if all != (Tally { accepted: all_weekends, left: 0 }) { panic("they weren't all accepted {all}") }
  left =
    timed("repairs, after them all", () => api.get_json<Proposals>("/gauges/{unquoted}/repairs"))
  if not left.repairs.is_empty() { panic("the spreads brought up other repairs") }
}

// This gauge has 0 for every day, so its record is one run of zeros.
fn try_blanks(api: web.Client, daily: Str) {
  zeros = daily.lines()[1..].map(row => "{row.cut(',').0},0").join("\n")
  farm = add_gauge(api, "date,rain_mm\n{zeros}")
  found = timed("one run of zeros", () => api.get_json<Proposals>("/gauges/{farm}/repairs"))
  if found.repairs.size != 1 { panic("the run's blanks aren't one proposal") }
}

fn timed<T: Owned, E>(what: Str, call: fn() -> T fails E) -> T fails E {
  began = Clock.monotonic()
  answer = call()
  Console.print("{what}: {Clock.monotonic() - began}")
  answer
}

fn main() {
  url = settings.url("URL") else panic("URL isn't set")
  var api = web.Client { site: web.site(url), timeout: 60s }, server = start()
  token = api.post_json<LoggedIn>("/login", json.encode(owner)).token
  api.auth = web.bearer_from_secret(copy token, url)

  // The longest records, and the most neighbours, sizes and open quotes that a gauge can have.
  farm = add_gauge(api, longest_file(date => date.weekday() <= 5))
  daily = longest_file(_ => true)
  for _ in 0..8 { _ = add_gauge(api, daily) }
  sizes = json.object().put("litres", List.filled_by(100, at => 500 * (at + 1))).finish()
  _ = api.request("/tanks", web.Request { method: "PUT", body: :json(sizes) })
  add_quotes(api, farm)

  _ = timed("quotes", () => api.get("/quotes?limit=200"))
  _ = timed("review", () => api.get("/review"))
  _ = timed("readings", () => api.get("/gauges/{farm}/readings"))
  proposed = timed("repairs", () => api.get_json<Proposals>("/gauges/{farm}/repairs")).repairs
  if proposed.size != 20 { panic("the weekend totals weren't found") }
  seen = json.object().put("preview", proposed[0].preview).finish()
  _ = timed("accept", () => api.post("/gauges/{farm}/repairs/{proposed[0].id}/accept", :json(seen)))

  try_estimates(api)

  // The readings and the decision are really on the disk.
  _ = exec.stop(server, :kill, 0s)
  server = start()
  if api.get_json<Proposals>("/gauges/{farm}/repairs?limit=1").repairs[0].id != proposed[1].id {
    panic("the decision is lost")
  }

  try_weekends(api, farm)
  try_blanks(api, daily)

  // On Windows, :term is a kill.
  stopped = exec.stop(server, :term, 10s)
  if stopped is not :exited(0) and Process.system() is not :windows {
    panic("the server didn't stop cleanly")
  }
}
