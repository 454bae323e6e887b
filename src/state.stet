// The stored data, and the rules that every change to it has to pass. It all belongs to one
// installer, so everyone who can sign in may read all of it.
import server/saved_state { Tx }
import server/store
import ./place { Place }
import ./record { Record }

// Staff have role 0.
pub const owner_role = 1

const max_gauges = 1_000

pub type Name = Text where not it.is_blank() and it.size <= 200, "must have 1 to 200 bytes"

pub data Gauge { name: Name, place: Place }

pub type State {
  pub gauges: store.Table<Text, Gauge> = store.Table(),
  pub records: store.Table<Text, Record> = store.Table(),  // by gauge, as they were uploaded
}

pub State is store.Tables

pub fn State.uploaded(self, gauge: Str) -> Record { @records.get(gauge) else Record {} }

pub const database = saved_state.Database<State>.new()

pub State is saved_state.Stored {
  keeps_members = true

  fn rules(before: State, after: State, edit tx: Tx) {
    // A new table won't compile until it's listed here.
    State { gauges, records } = after

    gauges_stay = gauges.all_changes(before.gauges, (_, _, gauge) => gauge is not none)
    tx.guard_rule("a gauge is never removed", gauges_stay)
    tx.guard_rule(
      "there are at most 1,000 gauges",
      gauges.size() <= max_gauges,
      message: "There can be at most 1,000 gauges.",
    )

    records_have_gauges = records.all_changes(before.records, (gauge, _, _) => gauges.has(gauge))
    tx.guard_rule("a record belongs to a gauge", records_have_gauges)
  }
}
