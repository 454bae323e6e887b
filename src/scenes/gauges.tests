// Adding and correcting gauges.
import server/scenarios { anonymous, kill, start }
import ./helpers/api { add_gauge, gauge_form, log_in, with_server }

with scenarios

test "a gauge can be added and corrected, and survives a crash" {
  with_server(() => {
    owner = log_in("olive")
    id = add_gauge(owner, "Top padock")
    expect owner.put("/gauges/{id}", gauge_form("Top paddock", -39.6)).status() == 200
    expect owner.put("/gauges/other", gauge_form("Top paddock", -39.6)).status() == 404
    expect owner.post("/gauges", gauge_form("Nowhere", 176.8)).status() == 400

    kill()
    start([])
    expect owner.get("/gauges").int_at("gauges.size") == 1
    expect owner.get("/gauges").text_at("gauges.0.name") == "Top paddock"
    expect anonymous().get("/gauges").status() == 401
  })
}
