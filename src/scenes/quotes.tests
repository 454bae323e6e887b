// The stocked sizes, and what a quote recommends.
import server/scenarios { kill, Reply, start, TestClient }
import ./helpers/api {
  add_gauge, add_quote, answers, close_quote, Home, log_in, new_staff, post_quote, quote_form,
  recommended, restock, upload, with_server,
}
import ./helpers/cases { Case, cottage, house, set_up }
import ./helpers/rain { dry_summers, dry_winter, Rain, three_years }

with scenarios

test "only the owner sets the stocked sizes" {
  with_server(() => {
    owner = log_in("olive")
    sam = new_staff(owner, "sam")
    expect restock(owner, [5000, 1000, 5000]).status() == 200
    expect restock(owner, [0]).status() == 400
    expect restock(sam, [3000]).status() == 403
    expect sam.get("/tanks").body == `{"litres":[1000,5000]}`
  })
}

test "an open quote follows the readings and the stock, and a closed one doesn't" {
  with_server(() => {
    owner = log_in("olive")
    gauge = add_gauge(owner, "Top paddock")
    (open, closed) = (add_quote(owner, gauge, cottage), add_quote(owner, gauge, cottage))
    expect owner.get("/quotes/{open}").text_at("recommendation.why_none") == "too_few_readings"
    _ = upload(owner, gauge, dry_winter.rows())
    _ = restock(owner, [6199])
    expect owner.get("/quotes/{open}").text_at("recommendation.why_none") == "no_size_is_enough"
    _ = restock(owner, [3000, 5000, 6200, 9000])
    expect recommended(owner, open) == "6200"

    expect close_quote(owner, closed).status() == 200
    _ = restock(owner, [5000, 9000])
    expect recommended(owner, open) == "9000" and recommended(owner, closed) == "6200"
    revised = quote_form(gauge, Home { ..cottage, max_empty_days: 12 })
    expect owner.put("/quotes/{open}", revised).int_at("recommendation.tank_litres") == 5000
    expect owner.put("/quotes/{closed}", revised).status() == 409
    expect close_quote(owner, closed).status() == 409
    expect post_quote(owner, "other", cottage).status() == 400
    expect owner.get("/quotes").int_at("quotes.size") == 2
  })
}

test "a quote says how many days are missing, and what they would mean if they were dry" {
  with_server(() => {
    owner = log_in("olive")
    gauge = set_up(owner, Case {
      farm: dry_winter.on("2025-06-10", "_ _"),
      neighbours_at: [],
      stock: [6000, 6200],
      quotes: [],
    }).farm

    quote = post_quote(owner, gauge, cottage)
    expect quote.int_at("recorded_days") == 363 and quote.int_at("missing_days") == 2
    expect answers(quote) == "too_many_missing_days 6000 6200"

    // A closed quote keeps all three.
    _ = close_quote(owner, quote.text_at("id"))
    _ = restock(owner, [9000])
    kill()
    start([])
    expect answers(owner.get("/quotes/{quote.text_at("id")}")) == "too_many_missing_days 6000 6200"
  })
}

// The reply to a quote on a new gauge that has this rain.
fn quote_on(owner: TestClient, farm: Rain, home: Home = house) -> Reply {
  post_quote(owner, set_up(owner, Case { farm, neighbours_at: [], quotes: [] }).farm, home)
}

test "a gauge that isn't read at weekends doesn't get too small a tank" {
  with_server(() => {
    owner = log_in("olive")
    quote = quote_on(owner, three_years(5).unread_at_weekends())
    expect quote.int_at("missing_days") == 312
    expect quote.json_at("recommendation")
      == `{"tank_litres":null,"why_none":"too_many_missing_days"}`
    expect answers(quote) == "too_many_missing_days 20000 25000"
    expect answers(quote_on(owner, three_years(5))) == "25000 25000 25000"
  })
}

test "ten blank days in winter don't get too large a tank" {
  with_server(() => {
    owner = log_in("olive")
    rain = three_years(5).on("2020-07-01", "_ ".repeat(10))
    quote = quote_on(owner, rain, Home { ..house, max_empty_days: 11 })
    expect quote.int_at("recommendation.tank_litres") == 20_000
    expect answers(quote) == "20000 25000 20000"
    expect answers(quote_on(owner, rain)) == "25000 25000 25000"
  })
}

test "no tank is recommended if a blank year could have emptied them all" {
  with_server(() => {
    quote = quote_on(log_in("olive"), three_years(5).whenever(date => date.year == 2020, "_"))
    expect quote.json_at("recommendation.tank_litres") == "null"
    expect answers(quote) == "too_many_missing_days 25000 no_size_is_enough"
  })
}

test "a record that ends in summer doesn't have its last drought joined to its first" {
  with_server(() => {
    rain = dry_summers("2019-01-01", "2022-02-28", 5)
    expect answers(quote_on(log_in("olive"), rain)) == "25000 25000 25000"
  })
}
