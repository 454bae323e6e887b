// The routes that take a gauge's readings and show them.
import error
import json { Json }
import time
import server/http { Request, Response, SignedIn }
import server/verbs { Verbs }
import ../history { Decision }
import ../record { Millimeters, Reading, Record }
import ../sheet { Entry }
import ../state { database, owner_role, State }

pub fn add_routes(edit router: http.Router<Text>) {
  // That's room for every day since 1850, with a column of notes.
  router.with(http.Options { max_body: 4 << 20, cpu: 2s }, group => {
    group.write("POST /gauges/:gauge/readings", upload)
    group.read("GET /gauges/:gauge/readings", show)
  })
}

// The Chatham Islands are 13:45 ahead of UTC in summer, so no gauge's date is later than this.
fn latest_date(now: Moment) -> time.Date { time.date(now + 14h) }

// Returns the record with the file's rows written in.
fn merged(uploaded: Record, entries: [Entry]) -> Record {
  // A date that the file leaves out isn't touched, so if it was missing, it still is.
  claim every day: Int {
    record.reading_on(result, day) == record.reading_on(uploaded, day) or any entry in entries {
      entry.day == day and entry.reading == record.reading_on(result, day)
    }
  }

  // No row is dropped.
  claim if sheet.has_no_repeats(entries) {
    every entry in entries { record.reading_on(result, entry.day) == entry.reading }
  }

  claim record.is_trimmed(result)

  var readings = copy uploaded
  for entry in entries { readings.write(entry.day, [entry.reading]) }
  readings.trimmed()
}

data UploadOptions is http.Query { replace: Bool = false }

data UploadReport is Json {
  rows: Int,
  blank_rows: Int,
  days_added: Int,
  days_replaced: Int,
  repairs_undone: Int,
}

fn upload(
  caller: SignedIn<Text>,
  request: Request,
  gauge: Str,
  options: UploadOptions,
  file: http.Body,
) -> Response {
  today = latest_date(Clock.now())
  entries = request.compute(() => sheet.read_entries(file.bytes.utf8_lossy(), today))
  database.write(request, caller, (state, tx) => {
    if not state.gauges.has(gauge) { fail error.not_found() }
    http.json_of(200, take_in(edit state, gauge, entries, options.replace, tx.role))
  })
}

// The file is compared with what was uploaded, and not with the repaired readings, so that sending
// a farmer's growing file again leaves its repairs in place.
fn take_in(
  edit state: State,
  gauge: Str,
  entries: [Entry],
  may_replace: Bool,
  role: Int,
) -> UploadReport {
  claim if fails { identical(state, old state) }
  claim if may_replace and fails {
    role < owner_role
      and any decision in (old state).decisions_on(gauge) { history.is_in_effect_spec(decision) }
  }

  // The file's rows are saved, and no other day or gauge is touched.
  claim if succeeds and sheet.has_no_repeats(entries) {
    every entry in entries {
      record.reading_on(state.upload_of(gauge), entry.day) == entry.reading
    }
  }

  claim every day: Int {
    record.reading_on(state.upload_of(gauge), day)
        == record.reading_on((old state).upload_of(gauge), day)
      or any entry in entries { entry.day == day }
  }

  claim state.records.differs_only_at((old state).records, gauge)

  // Unless that's asked for, no reading is overwritten.
  claim if not may_replace {
    every day: Int {
      record.reading_on((old state).upload_of(gauge), day) is not some(rain)
        or record.reading_on(state.upload_of(gauge), day) == rain
    }
  }

  // No accepted repair is undone, unless the owner asks for that.
  claim if not may_replace or role < owner_role {
    every number: Int {
      (old state).decisions.row((gauge, number)) is not some(decision)
        or not history.is_in_effect_spec(decision)
        or state.decisions.row((gauge, number)) == decision
    }
  }

  claim if succeeds {
    history.all_fit(state.upload_of(gauge), state.decisions_on(gauge))
  }

  earlier = state.uploaded(gauge)
  changed = entries.filter(entry => entry.reading != earlier.on(entry.day))
  replaced = changed.filter(entry => earlier.on(entry.day) is not none)
  if replaced.first() is some(first) and not may_replace { fail differs(replaced.size, first.day) }

  (uploaded, decisions) = (merged(earlier, changed), state.history(gauge))
  withdrawn = history.to_withdraw(decisions, uploaded, Set.of(changed.map(entry => entry.day)))
  repairs_undone = withdrawn.count(at => decisions[at].is_in_effect())
  if repairs_undone > 0 and not may_replace {
    fail error.conflict(
      "the file would undo {repairs_undone} of the accepted repairs; add ?replace=true to allow that",
      code: "undoes_repairs",
    )
  }

  if repairs_undone > 0 and role < owner_role {
    fail error.forbidden(
      "the file would undo {repairs_undone} of the accepted repairs, which needs the owner"
    )
  }

  state.records.put(gauge, uploaded)
  for done, at in withdrawn {
    invariant state.decisions.count_in(:under(gauge)) == decisions.size
    invariant every number, decision in history.withdrawing(decisions, withdrawn[..done]) {
      state.decisions.row((gauge, number)) == decision
    }

    state.decisions.put((gauge, at), Decision { ..decisions[at], is_withdrawn: true })
  }

  prove state.decisions_on(gauge) == history.withdrawing(decisions, withdrawn)
  UploadReport {
    rows: entries.size,
    blank_rows: entries.count(entry => entry.reading is none),
    days_added: changed.size - replaced.size,
    days_replaced: replaced.size,
    repairs_undone,
  }
}

fn differs(days: Int, first_day: Int) -> error.Error {
  time.Date { year, month, day } = record.date_of(first_day)
  error.conflict(
    "the file differs from {days} of the readings already uploaded, first on {day}/{month}/{year}; add ?replace=true to replace them",
    code: "readings_differ",
  )
}

data Period is http.Query { from: time.Date?, to: time.Date? }

data DayView {
  date: time.Date,
  uploaded_mm: Millimeters?,
  repaired_mm: Millimeters?,
  estimated_mm: Millimeters?,
}

DayView is Json { writes_null = true }

data Days is Json { days: List<DayView> }

fn show(_: SignedIn<Text>, request: Request, gauge: Str, period: Period) -> Days {
  database.read(request, state => {
    if not state.gauges.has(gauge) { fail error.not_found() }

    // A repaired record has room for every uploaded day.
    (uploaded, weather) = (state.uploaded(gauge), state.weather(gauge))
    repaired = weather.readings
    first = max(repaired.first, period.from?.day_number() else repaired.first)
    end = min(repaired.end(), period.to.map(date => date.day_number() + 1) else repaired.end())

    var days = List<DayView>()
    for day in first..end {
      days.push(DayView {
        date: record.date_of(day),
        uploaded_mm: record.millimeters(uploaded.on(day)),
        repaired_mm: record.millimeters(repaired.on(day)),
        estimated_mm: record.millimeters(weather.estimate_on(day)),
      })
    }

    Days { days }
  })
}
