// The routes by which the owner accepts or rejects a repair, and the list of those decisions.
import error
import json { Json }
import time
import server/http { Request, Response, SignedIn }
import server/saved_state { Tx }
import server/verbs { Verbs }
import ./accounts { Owner }
import ./history { Change, Decision, Verdict }
import ./inspection
import ./paging { PageWanted }
import ./preview { Baseline }
import ./record
import ./repair { Kind, Repair }
import ./repairs { ChangeView }
import ./state { database, State }

pub fn add_routes(edit router: http.Router<Text>) {
  router.write("POST /gauges/:gauge/repairs/:repair/accept", accept)
  router.write("POST /gauges/:gauge/repairs/:repair/reject", reject)
  router.read("GET /gauges/:gauge/decisions", list)
}

data DecisionView is Json {
  repair: Text,
  kind: Kind,
  from: time.Date,
  to: time.Date,
  verdict: Verdict,
  by: Text,
  at: Moment,
  is_withdrawn: Bool,
  changes: List<ChangeView>,
}

fn DecisionView.new(decision: Decision) -> DecisionView {
  DecisionView {
    repair: inspection.id_of(decision.repair),
    kind: decision.repair.kind,
    from: record.date_of(decision.repair.first),
    to: record.date_of(decision.repair.end() - 1),
    verdict: decision.verdict,
    by: decision.by,
    at: decision.at,
    is_withdrawn: decision.is_withdrawn,
    changes: decision.changes.map(change => ChangeView(change)),
  }
}

data Acceptance is Json { preview: Text }

// A new quote, another repair or a change of stock can alter what a repair does after the owner has
// looked at it, so they say which preview they saw.
fn accept(owner: Owner, request: Request, gauge: Str, repair: Str, seen: Acceptance) -> Response {
  database.write(request, owner, (state, tx) => {
    found = inspection.inspect(state, gauge)
    proposal = found.proposal(repair)
    changes = Baseline(state, gauge, found.readings).changes_from([proposal])
    if preview.token_for(changes) != seen.preview {
      fail error.conflict(
        "this would now change other recommendations than that preview showed; look at it again",
        code: "stale_preview",
      )
    }

    decide(edit state, tx, gauge, proposal, :accepted, changes)
  })
}

fn reject(owner: Owner, request: Request, gauge: Str, repair: Str) -> Response {
  database.write(request, owner, (state, tx) => {
    proposal = inspection.inspect(state, gauge).proposal(repair)
    decide(edit state, tx, gauge, proposal, :rejected, [])
  })
}

fn decide(
  edit state: State,
  tx: Tx,
  gauge: Str,
  proposal: Repair,
  verdict: Verdict,
  changes: [Change],
) -> Response {
  owner = tx.members.get(tx.user_id) else panic("whoever is signed in is a member")
  decision = Decision { repair: proposal, verdict, by: owner.name, at: tx.now, changes }
  state.decisions.insert((gauge, state.decisions.count_under(gauge)), decision)
  http.json_of(200, DecisionView(decision))
}

data DecisionList { decisions: List<DecisionView>, next: Text? }
DecisionList is Json { writes_null = true }

fn list(_: SignedIn<Text>, request: Request, gauge: Str, wanted: PageWanted) -> DecisionList {
  database.read(request, state => {
    if not state.gauges.has(gauge) { fail error.not_found() }
    page = state.decisions.all()
      .under(gauge)
      .page(wanted.from, wanted.limit, (_, decision) => DecisionView(decision))
    DecisionList { decisions: page.items, next: page.next }
  })
}
