// The routes for estimates of a gauge's missing days.
import error
import json { Json }
import time
import server/http { Request, Response, SignedIn }
import server/saved_state { Tx }
import server/verbs { Verbs }
import ../estimate { Gap }
import ../fingerprint
import ../history { Change }
import ../inspection
import ../offer
import ../preview { Baseline }
import ../record { Millimeters, Tenths }
import ../state { database, Estimates, State }
import ./common/bodies { Acceptance, ChangeView }
import ./common/callers { Owner }
import ./common/time_limits

pub fn add_routes(edit router: http.Router<Text>) {
  router.with(time_limits.long_read, group => group.read("GET /gauges/:gauge/estimates", show))
  router.write("POST /gauges/:gauge/estimates/accept", accept)
  router.write("DELETE /gauges/:gauge/estimates", take_back)
}

data EstimatedDay { day: Int, rain: Tenths }

fn days_in(gaps: [Gap]) -> List<EstimatedDay> {
  var days = List<EstimatedDay>()
  for gap in gaps {
    for at, amount in gap.amounts {
      if amount is some(rain) { days.push(EstimatedDay { day: gap.first + at, rain }) }
    }
  }

  days
}

// Two offers have the same token if they have the same days, estimates and changes.
fn token_for(gaps: [Gap], changes: [Change]) -> Text {
  days = days_in(gaps).map(each => "{each.day} {each.rain}")
  fingerprint.of("{days.join(",")} {preview.token_for(changes)}")
}

type WhyNone = too_little_overlap

data DayView { date: time.Date, nearby_mm: Millimeters?, estimate_mm: Millimeters? }
data AcceptedView { by: Text, at: Moment }

data OfferView {
  days: List<DayView>,
  why_none: WhyNone?,
  changes: List<ChangeView>,
  preview: Text,
  accepted: AcceptedView?,
}

OfferView is Json { writes_null = true }

fn OfferView.new(state: State, gauge: Str) -> OfferView {
  found = inspection.inspect(state, gauge)
  offered = offer.for_gaps(found.readings, found.nearby, found.proposals)
  gaps = offered else []

  // An empty offer can't be accepted, so it wouldn't take away the earlier estimates.
  changes: List<Change> = if gaps.is_empty() {
    []
  } else {
    Baseline(state, gauge, found.readings).changes_if_estimated(gaps)
  }

  OfferView {
    days: days_in(gaps).map(each => DayView {
      date: record.date_of(each.day),
      nearby_mm: record.millimeters(found.nearby.on(each.day)),
      estimate_mm: record.millimeters(each.rain),
    }),
    why_none: if offered is none { :too_little_overlap } else { none },
    changes: changes.map(change => ChangeView(change)),
    preview: token_for(gaps, changes),
    accepted: state.estimates.read(gauge, saved => AcceptedView { by: saved.by, at: saved.at }),
  }
}

fn show(_: SignedIn<Text>, request: Request, gauge: Str) -> OfferView {
  database.read(request, state => OfferView(state, gauge))
}

data ChangesMade is Json { changes: List<ChangeView> }

fn respond_with(changes: [Change]) -> Response {
  http.json_of(200, ChangesMade { changes: changes.map(change => ChangeView(change)) })
}

fn accept(owner: Owner, request: Request, gauge: Str, seen: Acceptance) -> Response {
  database.write(request, owner, (state, tx) => {
    respond_with(accept_as_seen(edit state, tx, gauge, seen.preview))
  })
}

fn accept_as_seen(edit state: State, tx: Tx, gauge: Str, token: Str) -> List<Change> {
  claim if succeeds { state.gauges.has(gauge) }
  claim if succeeds {
    preview.sets_estimates(old state, state, gauge) and preview.comes_true(result, old state, state)
  }

  claim if succeeds {
    state.estimates.row(gauge) is some(saved) and token_for(saved.gaps, result) == token
  }

  found = inspection.inspect(state, gauge)
  gaps = offer.for_gaps(found.readings, found.nearby, found.proposals) else []
  if gaps.is_empty() {
    fail error.conflict("no estimates are offered for this gauge now", code: "nothing_to_estimate")
  }

  baseline = Baseline(state, gauge, found.readings)
  changes = baseline.changes_if_estimated(gaps)
  if token_for(gaps, changes) != token {
    fail error.conflict(
      "the estimates, or what they would change, are no longer those shown; look at them again",
      code: "stale_preview",
    )
  }

  state.estimates.put(gauge, Estimates { gaps, by: callers.name_in(tx), at: tx.now })
  proof preview.estimates_come_true(old state, state, gauge, changes, baseline, found.readings)
  changes
}

fn take_back(owner: Owner, request: Request, gauge: Str) -> Response {
  database.write(request, owner, (state, _) => {
    if not state.gauges.has(gauge) { fail error.not_found() }
    respond_with(remove_estimates(edit state, gauge))
  })
}

fn remove_estimates(edit state: State, gauge: Str) -> List<Change> {
  claim preview.sets_estimates(old state, state, gauge) and state.estimates.row(gauge) is none
  claim preview.comes_true(result, old state, state)

  readings = state.repaired(gauge)
  baseline = Baseline(state, gauge, readings)
  changes = baseline.changes_if_estimated([])
  state.estimates.remove(gauge)
  proof preview.estimates_come_true(old state, state, gauge, changes, baseline, readings)
  changes
}
