// The routes that show the repairs that are proposed for a gauge, and what each would change.
import json { Json }
import time
import server/http { Request, SignedIn }
import server/verbs { Verbs }
import ../history { Change }
import ../inspection { Neighbour }
import ../preview { Baseline }
import ../record { Millimeters }
import ../repair { Kind, Repair }
import ../state { database }
import ./common/bodies { ChangeView }
import ./common/paging { ShortPageWanted }
import ./common/time_limits

pub fn add_routes(edit router: http.Router<Text>) {
  router.with(time_limits.long_read, group => {
    group.read("GET /review", overview)
    group.read("GET /gauges/:gauge/repairs", list)
    group.read("GET /gauges/:gauge/repairs/:repair", show)
  })
}

data ProposalView is Json {
  id: Text,
  kind: Kind,
  from: time.Date,
  to: time.Date,
  changes: List<ChangeView>,
  preview: Text,
}

fn ProposalView.new(proposal: Repair, baseline: Baseline) -> ProposalView {
  // The token stands for the changes that are shown beside it.
  claim any changes: List<Change> {
    baseline.foresees_repairs(changes, [proposal])
      and result.preview == preview.token_for(changes)
      and result.changes.size == changes.size
      and every at, change in changes { result.changes[at].shows(change) }
  }

  changes = baseline.changes_if_repaired([proposal])
  ProposalView {
    id: inspection.id_of(proposal),
    kind: proposal.kind,
    from: record.date_of(proposal.first),
    to: record.date_of(proposal.end() - 1),
    changes: changes.map(change => ChangeView(change)),
    preview: preview.token_for(changes),
  }
}

data NeighbourView is Json { id: Text, name: Text, km: F64 }

fn NeighbourView.new(neighbour: Neighbour) -> NeighbourView {
  NeighbourView { id: neighbour.id, name: neighbour.name, km: (neighbour.km * 10.0).round() / 10.0 }
}

data ProposalList {
  neighbours: List<NeighbourView>,
  unchecked_days: Int,
  repairs: List<ProposalView>,
  next: Text?,
}

ProposalList is Json { writes_null = true }

fn list(_: SignedIn<Text>, request: Request, gauge: Str, wanted: ShortPageWanted) -> ProposalList {
  database.read(request, state => {
    found = inspection.inspect(state, gauge)
    rest = found.proposals[
      found.proposals.partition_point(proposal => inspection.id_of(proposal) < wanted.from)..
    ]
    baseline = Baseline(state, gauge, found.readings)
    ProposalList {
      neighbours: found.neighbours.map(neighbour => NeighbourView(neighbour)),
      unchecked_days: found.unchecked_days(),
      repairs: rest.first_items(wanted.limit).map(proposal => ProposalView(proposal, baseline)),
      next: rest.get(wanted.limit).map(proposal => inspection.id_of(proposal)),
    }
  })
}

data DayView {
  date: time.Date,
  before_mm: Millimeters?,
  after_mm: Millimeters?,
  nearby_mm: Millimeters?,
}

DayView is Json { writes_null = true }

data ProposalDetail is Json { repair: ProposalView, days: List<DayView> }

fn show(_: SignedIn<Text>, request: Request, gauge: Str, repair: Str) -> ProposalDetail {
  database.read(request, state => {
    found = inspection.inspect(state, gauge)
    proposal = found.proposal(repair)
    days = List.filled_by(proposal.before.size, at => DayView {
      date: record.date_of(proposal.first + at),
      before_mm: record.millimeters(proposal.before[at]),
      after_mm: record.millimeters(proposal.after[at]),
      nearby_mm: record.millimeters(found.nearby.on(proposal.first + at)),
    })

    ProposalDetail { repair: ProposalView(proposal, Baseline(state, gauge, found.readings)), days }
  })
}

data GaugeSummary is Json {
  id: Text,
  name: Text,
  proposed_repairs: Int,
  unchecked_days: Int,
  changes_if_all_accepted: List<ChangeView>,
}

data Overview { gauges: List<GaugeSummary>, next: Text? }
Overview is Json { writes_null = true }

// Repairs that change nothing one at a time can change a tank together, which only this shows.
fn overview(_: SignedIn<Text>, request: Request, wanted: ShortPageWanted) -> Overview {
  database.read(request, state => {
    page = state.gauges.all().page(wanted.from, wanted.limit, (id, gauge) => {
      found = inspection.inspect(state, id)
      changes = Baseline(state, id, found.readings).changes_if_repaired(found.proposals)
      GaugeSummary {
        id,
        name: gauge.name,
        proposed_repairs: found.proposals.size,
        unchecked_days: found.unchecked_days(),
        changes_if_all_accepted: changes.map(change => ChangeView(change)),
      }
    })

    Overview { gauges: page.items, next: page.next }
  })
}
