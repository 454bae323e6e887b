// Sets one gauge beside its neighbours. Proposals aren't stored. They're worked out from the
// records whenever they're needed, so none can outlive the evidence for it.
import error
import ./detect
import ./fingerprint
import ./nearby
import ./record { Record }
import ./repair { Repair }
import ./state { State }

const nearby_km = 25.0
const max_neighbours = 8

pub data Neighbour { id: Text, name: Text, km: F64 }

pub data Inspection {
  readings: Record,
  neighbours: List<Neighbour>,
  nearby: Record,
  proposals: List<Repair>,
}

pub fn inspect(state: State, gauge: Str) -> Inspection {
  claim if succeeds { state.gauges.has(gauge) }
  claim if succeeds {
    state.can_replay(gauge) and state.is_repaired_as(gauge, result.readings)
  }

  // The evidence is readings alone, so no proposal or offer rests on any gauge's estimates.
  claim before nearby.consensus(records, _, _) {
    every theirs in records {
      any other: Text { state.is_repaired_as(other, theirs) }
    }
  }

  claim before detect.propose(own, figures, _) {
    state.is_repaired_as(gauge, own) and nearby.consensus returned figures
  }

  claim if succeeds { nearby.consensus returned result.nearby }

  readings = state.repaired(gauge)
  neighbours = neighbours_of(state, gauge, readings)

  // The first and last readings are compared with the days on each side of them too.
  around = nearby.consensus(
    neighbours.map(other => state.repaired(other.id)),
    readings.first - 1,
    readings.end() + 1,
  )
  proposals = detect.propose(readings, around, state.history(gauge))
  Inspection { readings, neighbours, nearby: around, proposals }
}

// The nearest gauges whose records are for some of the same time.
fn neighbours_of(state: State, gauge: Str, readings: Record) -> List<Neighbour> {
  here = error.found(state.gauges.get(gauge)).place
  var found = List<Neighbour>()
  for row in state.gauges.all() {
    (id, other) = (row.key(), row.value())
    km = here.km_to(other.place)
    if id == gauge or km > nearby_km { continue }
    if state.records.read(id, theirs => theirs.overlaps(readings)) == some(true) {
      found.push(Neighbour { id, name: other.name, km })
    }
  }

  found.sort_by(neighbour => neighbour.km)
  found.truncate(max_neighbours)
  found
}

// How many readings couldn't be checked, for want of two neighbours on their day.
pub fn Inspection.unchecked_days(self) -> Int {
  var count = 0
  for day in @readings.first..@readings.end() {
    if @readings.on(day) is not none and @nearby.on(day) is none { count += 1 }
  }

  count
}

// An id stands for exactly what a repair does, so if new evidence alters a proposal, the old id no
// longer finds it. It starts with the date, which puts a gauge's ids in order.
pub fn id_of(proposal: Repair) -> Text {
  cells = (proposal.before + proposal.after).map(reading => reading.map(rain => "{rain}") else "")
  "{record.date_of(proposal.first)}-{fingerprint.of("{proposal.kind} {cells.join(",")}")}"
}

pub fn Inspection.proposal(self, id: Str) -> Repair {
  @proposals.first_where(proposal => id_of(proposal) == id) else fail error.not_found(
    "that repair isn't proposed now; it may have been decided, or the readings may have changed"
  )
}
