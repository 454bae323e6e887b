// The routes by which the owner accepts or rejects repairs, and the list of those decisions.
import error
import json { Json }
import time
import server/http { Request, Response, SignedIn }
import server/saved_state { Tx }
import server/verbs { Verbs }
import ../history { Change, Decision, Verdict }
import ../inspection
import ../preview { Baseline }
import ../record
import ../repair { Kind, Repair }
import ../state { database, State }
import ./common/bodies { Acceptance, ChangeView }
import ./common/callers { Owner }
import ./common/paging { PageWanted }
import ./common/time_limits

pub fn add_routes(edit router: http.Router<Text>) {
  router.write("POST /gauges/:gauge/repairs/:repair/accept", accept)
  router.write("POST /gauges/:gauge/repairs/:repair/reject", reject)
  router.with(
    time_limits.long_write,
    group => group.write("POST /gauges/:gauge/weekends/accept", accept_weekends),
  )
  router.read("GET /gauges/:gauge/decisions", list)
}

data DecisionView is Json {
  repair: Text,
  kind: Kind,
  from: time.Date,
  to: time.Date,
  verdict: Verdict,
  by: Text,
  at: Moment,
  is_withdrawn: Bool,
  changes: List<ChangeView>,
}

fn DecisionView.new(decision: Decision) -> DecisionView {
  DecisionView {
    repair: inspection.id_of(decision.repair),
    kind: decision.repair.kind,
    from: record.date_of(decision.repair.first),
    to: record.date_of(decision.repair.end() - 1),
    verdict: decision.verdict,
    by: decision.by,
    at: decision.at,
    is_withdrawn: decision.is_withdrawn,
    changes: decision.changes.map(change => ChangeView(change)),
  }
}

// A new quote, another repair or a change of stock can alter what a repair does after the owner has
// looked at it, so they say which preview they saw.
fn accept(owner: Owner, request: Request, gauge: Str, repair: Str, seen: Acceptance) -> Response {
  database.write(request, owner, (state, tx) => {
    http.json_of(200, DecisionView(accept_as_seen(edit state, tx, gauge, repair, seen.preview)))
  })
}

fn accept_as_seen(edit state: State, tx: Tx, gauge: Str, repair: Str, token: Str) -> Decision {
  claim if succeeds {
    preview.adds_decisions(old state, state, gauge, [result]) and history.is_in_effect_spec(result)
  }

  claim if succeeds { preview.token_for(result.changes) == token }
  claim if succeeds { preview.comes_true(result.changes, old state, state) }

  found = inspection.inspect(state, gauge)
  proposal = found.proposal(repair)
  baseline = Baseline(state, gauge, found.readings)
  changes = baseline.changes_if_repaired([proposal])
  if preview.token_for(changes) != token {
    fail error.conflict(
      "this would now change other recommendations than that preview showed; look at it again",
      code: "stale_preview",
    )
  }

  decision = decide(edit state, tx, gauge, proposal, :accepted, changes)
  proof preview.repairs_come_true(
    old state,
    state,
    gauge,
    [decision],
    [proposal],
    changes,
    baseline,
    found.readings,
  )
  decision
}

data Tally is Json { accepted: Int, left: Int }

// This needs no preview token, since it changes no recommendation.
fn accept_weekends(owner: Owner, request: Request, gauge: Str) -> Response {
  database.write(request, owner, (state, tx) => {
    http.json_of(200, accept_routine_weekends(edit state, tx, gauge))
  })
}

fn accept_routine_weekends(edit state: State, tx: Tx, gauge: Str) -> Tally {
  claim if succeeds { preview.comes_true([], old state, state) }

  // It accepts nothing but this gauge's proposed weekend totals, and does nothing else.
  claim if succeeds {
    any added: List<Decision> {
      preview.adds_decisions(old state, state, gauge, added)
        and result.accepted == added.size
        and any inspection.inspect(seen, inspected) returned found {
          identical(seen, old state) and inspected == gauge and every made in added {
            history.is_in_effect_spec(made)
              and made.repair.kind is :weekend_total
              and found.proposals.has(made.repair)
          }
        }
    }
  }

  // Whatever has happened since, the owner has to look at a weekend that they once rejected.
  claim if succeeds {
    every at, decision in state.decisions_on(gauge) {
      at < (old state).decisions_on(gauge).size
        or not history.meets_rejected_weekend(decision.repair, (old state).decisions_on(gauge))
    }
  }

  found = inspection.inspect(state, gauge)
  weekends = found.proposals.filter(proposal => proposal.kind is :weekend_total)
  baseline = Baseline(state, gauge, found.readings)
  never_rejected = history.without_rejected_weekends(weekends, state.history(gauge))
  routine = baseline.routine_among(never_rejected)
  spec var added: List<Decision> = []
  for at, weekend in routine {
    invariant state.has_decisions(gauge, state.decisions.count_in(:under(gauge)))
    invariant preview.adds_decisions(old state, state, gauge, added)
    invariant preview.accepts_each(added, routine[..at])
    invariant every key: (Text, Int) {
      state.decisions.row(key) == (old state).decisions.row(key)
        or (old state).decisions.row(key) is none
          and key.0 == gauge
          and 0 <= key.1 < state.decisions.count_in(:under(gauge))
          and state.decisions.row(key) is some(made)
          and made.changes == []
    }

    decision = decide(edit state, tx, gauge, weekend, :accepted, [])
    spec added += [decision]
  }

  prove added.size == routine.size
  prove every made in added {
    history.is_in_effect_spec(made)
      and made.repair.kind is :weekend_total
      and found.proposals.has(made.repair)
  }

  proof preview.repairs_come_true(
    old state,
    state,
    gauge,
    added,
    routine,
    [],
    baseline,
    found.readings,
  )
  Tally { accepted: routine.size, left: weekends.size - routine.size }
}

fn reject(owner: Owner, request: Request, gauge: Str, repair: Str) -> Response {
  database.write(request, owner, (state, tx) => {
    http.json_of(200, DecisionView(turn_down(edit state, tx, gauge, repair)))
  })
}

fn turn_down(edit state: State, tx: Tx, gauge: Str, repair: Str) -> Decision {
  claim if succeeds {
    preview.adds_decisions(old state, state, gauge, [result]) and result.verdict is :rejected
  }

  claim if succeeds {
    result.changes == [] and preview.comes_true([], old state, state)
  }

  proposal = inspection.inspect(state, gauge).proposal(repair)
  decision = decide(edit state, tx, gauge, proposal, :rejected, [])
  proof preview.rejection_changes_nothing(old state, state, gauge, decision)
  decision
}

fn decide(
  edit state: State,
  tx: Tx,
  gauge: Str,
  proposal: Repair,
  verdict: Verdict,
  changes: [Change],
) -> Decision {
  proved require state.has_decisions(gauge, state.decisions.count_in(:under(gauge)))
  claim preview.adds_decisions(old state, state, gauge, [result])
  claim result.repair == proposal
    and result.verdict == verdict
    and result.changes == changes
    and not result.is_withdrawn

  decision = Decision { repair: proposal, verdict, by: callers.name_in(tx), at: tx.now, changes }
  state.decisions.insert((gauge, state.decisions.count_under(gauge)), decision)
  proof preview.next_row_adds_decision(old state, state, gauge, decision)
  decision
}

data DecisionList { decisions: List<DecisionView>, next: Text? }
DecisionList is Json { writes_null = true }

fn list(_: SignedIn<Text>, request: Request, gauge: Str, wanted: PageWanted) -> DecisionList {
  database.read(request, state => {
    if not state.gauges.has(gauge) { fail error.not_found() }
    page = state.decisions.all()
      .under(gauge)
      .page(wanted.from, wanted.limit, (_, decision) => DecisionView(decision))
    DecisionList { decisions: page.items, next: page.next }
  })
}
