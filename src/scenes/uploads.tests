// Uploading a gauge's readings.
import tasks
import server/scenarios
import ./helpers/api { add_gauge, column, log_in, new_staff, upload, with_server }

with scenarios

test "blank days and days that a file skips are missing" {
  with_server(() => {
    sam = new_staff(log_in("olive"), "sam")
    gauge = add_gauge(sam, "Top paddock")
    expect column(sam, gauge, "uploaded_mm") == ""
    expect upload(sam, gauge, "2026-01-03,1.5\n2026-01-04,\n2026-01-06,0").body
      == `{"rows":3,"blank_rows":1,"days_added":2,"days_replaced":0,"repairs_undone":0}`
    expect upload(sam, gauge, "2026-01-01,7").status() == 200
    expect column(sam, gauge, "uploaded_mm") == "7.0 null 1.5 null null 0.0"
    expect column(sam, gauge, "uploaded_mm", "?from=2026-01-02&to=2026-01-03") == "null 1.5"
    expect column(sam, gauge, "uploaded_mm", "?from=2026-01-03&to=2026-01-01") == ""
    expect upload(sam, "other", "2026-01-01,7").status() == 404
  })
}

test "a file that's wrong, or that differs from an earlier one, saves nothing" {
  with_server(() => {
    owner = log_in("olive")
    gauge = add_gauge(owner, "Top paddock")
    expect upload(owner, gauge, "2026-01-01,1\n2026-01-02,2").status() == 200
    expect upload(owner, gauge, "2026-01-02,2\n2026-01-03,3").int_at("days_added") == 1

    expect upload(owner, gauge, "2026-01-04,4\n2026-01-05,wet").status() == 400
    correction = "2026-01-01,\n2026-01-02,2.5\n2026-01-04,4"
    expect upload(owner, gauge, correction)
      .contains("2 of the readings already uploaded, first on 1/1/2026")
    expect column(owner, gauge, "uploaded_mm") == "1.0 2.0 3.0"

    expect upload(owner, gauge, correction, "?replace=true").int_at("days_replaced") == 2
    expect column(owner, gauge, "uploaded_mm") == "2.5 3.0 4.0"
  })
}

fn file_with_notes(note: Str) -> Text {
  """
    date,rain_mm,notes
    1/6/2025,4,showers
    2/6/2025,6,{note}
    3/6/2025,25,storm
    4/6/2025,9,{note}
    5/6/2025,0,
    """
}

test "ditto marks refuse a file, and don't swallow the rows between them" {
  with_server(() => {
    owner = log_in("olive")
    gauge = add_gauge(owner, "Top paddock")
    refused = owner.post("/gauges/{gauge}/readings", file_with_notes(`"`), :text)
    expect refused.status() == 400 and refused.text_at("message").starts_with("line 3 ")
    expect column(owner, gauge, "uploaded_mm") == ""

    quoted = file_with_notes(`"same, ""more"" showers"`)
    expect owner.post("/gauges/{gauge}/readings", quoted, :text).int_at("rows") == 5
    expect column(owner, gauge, "uploaded_mm") == "4.0 6.0 25.0 9.0 0.0"
  })
}

test "this morning's reading is accepted while it's still yesterday in UTC" {
  with_server(() => {
    scenarios.wait(10h)  // It's now 8 a.m. on 2 March in New Zealand.
    owner = log_in("olive")
    gauge = add_gauge(owner, "Top paddock")
    expect upload(owner, gauge, "2027-03-02,1").status() == 200
    expect upload(owner, gauge, "2027-03-03,1").status() == 400
  })
}

test "two files that are uploaded at once are both kept" {
  with_server(() => {
    owner = log_in("olive")
    gauge = add_gauge(owner, "Top paddock")
    simulate(only: [], () => {
      _ = tasks.map_index(2, at => upload(owner, gauge, "2026-01-0{at + 1},{at}").status())
    })

    expect column(owner, gauge, "uploaded_mm") == "0.0 1.0"
  })
}
