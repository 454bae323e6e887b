// The stored data, and the rules that every change to it has to pass. It all belongs to one
// installer, so everyone who can sign in may read all of it.
import server/saved_state { Tx }
import server/store
import ./estimate { Gap, Weather }
import ./history { Decision }
import ./place { Place }
import ./preview
import ./record { Record }
import ./sizing { Advice, Recommendation, Stock }
import ./tank { Household }

// Staff have role 0.
pub const owner_role = 1

const max_gauges = 1_000

// A preview reruns all of a gauge's open quotes, so this bounds how long one takes.
const max_open_quotes = 100

pub type Name = Text where not it.is_blank() and it.size <= 200, "must have 1 to 200 bytes"

pub data Gauge { name: Name, place: Place }

// A closed quote keeps the advice that it had when it was closed.
pub data Quote { customer: Name, gauge: Text, home: Household, closed_with: Advice? = none }

pub fn Quote.is_open(self) -> Bool { @closed_with is none }

// The offer that the owner last accepted for a gauge. Whether a gap's estimates are in use is
// worked out from the readings, so an upload or a repair has nothing to withdraw.
pub data Estimates { gaps: List<Gap>, by: Text, at: Moment }

pub data QuoteIndexes { open_by_gauge: store.Index<Text> }

pub QuoteIndexes is store.Indexes<Text, Quote> {
  fn add_keys(edit self, _id: Text, quote: Quote) {
    if quote.is_open() { @open_by_gauge.add(quote.gauge) }
  }
}

pub type State {
  pub gauges: store.Table<Text, Gauge> = store.Table(),
  pub records: store.Table<Text, Record> = store.Table(),  // by gauge, as they were uploaded
  pub stock: Stock = Stock {},
  pub quotes: store.Table<Text, Quote, store.InMemory, QuoteIndexes> = store.Table(),
  pub decisions: store.Table<(Text, Int), Decision> = store.Table(),  // by gauge, numbered from 0
  pub estimates: store.Table<Text, Estimates> = store.Table(),        // by gauge
}

pub State is store.Tables

pub fn State.uploaded(self, gauge: Str) -> Record {
  claim result == @upload_of(gauge)

  @records.get(gauge) else Record {}
}

// A decision's position in this list is its number in the table.
pub fn State.history(self, gauge: Str) -> List<Decision> {
  claim result == @decisions_on(gauge)
  claim result.size == @decisions.count_in(:under(gauge))
  claim every number, decision in result { @decisions.row((gauge, number)) == decision }

  List.filled_by(@decisions.count_under(gauge), number => {
    @decisions.get((gauge, number)) else panic("the rules keep a gauge's decisions numbered from 0")
  })
}

// The readings with their accepted repairs, and no estimates.
pub fn State.repaired(self, gauge: Str) -> Record {
  claim @is_repaired_as(gauge, result)
  claim @can_replay(gauge)

  history.replay(@uploaded(gauge), @history(gauge))
    else panic("the rules keep accepted repairs fitting")
}

pub fn State.estimated_gaps(self, gauge: Str) -> List<Gap> {
  claim result == @gaps_of(gauge)

  @estimates.get(gauge)?.gaps else []
}

// What the gauge's quotes are worked out from.
pub fn State.weather(self, gauge: Str) -> Weather {
  claim @has_weather(gauge, result)

  Weather(@repaired(gauge), @estimated_gaps(gauge))
}

// What a quote says. A closed one ignores later readings, estimates and stock.
pub fn State.advice_for(self, quote: Quote) -> Advice {
  claim match quote.closed_with {
    some(fixed) => result == fixed
    none => any weather: Weather {
      @has_weather(quote.gauge, weather) and sizing.is_sound(result, quote.home, weather, @stock)
    }
  }

  claim @recommends(quote, result.recommendation)

  quote.closed_with else sizing.advise(quote.home, @weather(quote.gauge), @stock)
}

// What follows reads the tables for claims, and is never run.

pub spec fn State.upload_of(self, gauge: Str) -> Record { @records.row(gauge) else Record {} }

pub spec fn State.decisions_on(self, gauge: Str) -> [Decision] {
  @first_decisions(gauge, @decisions.count_in(:under(gauge)))
}

pub spec fn State.first_decisions(self, gauge: Str, count: Int) -> [Decision] {
  claim if @has_decisions(gauge, count) {
    result.size == max(count, 0)
      and every number, decision in result { @decisions.row((gauge, number)) == decision }
  }

  if count <= 0 or count > Int.max_value() { return [] }
  earlier = @first_decisions(gauge, count - 1)
  last = @decisions.row((gauge, count - 1)) else return earlier
  earlier + [last]
}

pub proof fn same_rows_same_decisions(a: State, b: State, gauge: Str, count: Int) {
  require every number: Int {
    number >= count or a.decisions.row((gauge, number)) == b.decisions.row((gauge, number))
  }

  claim a.first_decisions(gauge, count) == b.first_decisions(gauge, count)

  if count > 0 { same_rows_same_decisions(a, b, gauge, count - 1) }
}

pub spec fn State.has_decisions(self, gauge: Str, count: Int) -> Bool {
  count <= Int.max_value()
    and every number in 0..count { @decisions.row((gauge, number)) is not none }
}

pub spec fn State.can_replay(self, gauge: Str) -> Bool {
  @has_decisions(gauge, @decisions.count_in(:under(gauge)))
    and history.all_fit(@upload_of(gauge), @decisions_on(gauge))
}

pub spec fn State.is_repaired_as(self, gauge: Str, readings: Record) -> Bool {
  history.is_replay(readings, @upload_of(gauge), @decisions_on(gauge))
}

pub spec fn State.gaps_of(self, gauge: Str) -> [Gap] { @estimates.row(gauge)?.gaps else [] }

pub spec fn State.has_weather(self, gauge: Str, weather: Weather) -> Bool {
  @is_repaired_as(gauge, weather.readings) and weather.uses(@gaps_of(gauge))
}

pub spec fn State.recommends(self, quote: Quote, answer: Recommendation) -> Bool {
  match quote.closed_with {
    some(fixed) => answer == fixed.recommendation
    none => any weather: Weather {
      @has_weather(quote.gauge, weather) and sizing.is_right(answer, quote.home, weather, @stock)
    }
  }
}

pub const database = saved_state.Database<State>.new()

pub State is saved_state.Stored {
  keeps_members = true

  // Every change has to keep the rules below. Those that are checked as it runs come in two forms:
  // - With `keeps_rule` and a `proved require`, it's also proved that no route can break the rule.
  // - With `guard_rule`, it's only checked. The two limits are like that because an honest request
  //   can break them, and is refused here with their message. The others haven't been proved.
  fn rules(before: State, after: State, edit tx: Tx) {
    // A new table won't compile until it's listed here, so that its rules aren't forgotten.
    State { gauges: _, records: _, stock: _, quotes: _, decisions: _, estimates: _ } = after

    // This rule is proved and isn't checked, since that would rerun every quote a second time. It
    // has to stay here: the helpers' proofs pass on to the routes only if this function has one
    // too.
    if not tx.skips_proof {
      proved require new_decisions_come_true(before, after)
    }

    gauge_rules(before, after, edit tx)
    record_rules(before, after, edit tx)
    stock_rules(before, after, edit tx)
    quote_rules(before, after, edit tx)
    estimate_rules(before, after, edit tx)
    decision_rules(before, after, edit tx)
    history_rules(before, after, edit tx)
  }
}

// Each new decision lists exactly the recommendations that differ once the change is made, with
// what each was and what it has become.
spec fn new_decisions_come_true(before: State, after: State) -> Bool {
  every key: (Text, Int) {
    if before.decisions.row(key) is none and after.decisions.row(key) is some(made) {
      preview.comes_true(made.changes, before, after)
    }
  }
}

fn gauge_rules(before: State, after: State, edit tx: Tx) {
  gauges_stay = after.gauges.all_changes(before.gauges, (_, _, gauge) => gauge is not none)
  kept_gauges_stay = tx.keeps_rule("a gauge is never removed", gauges_stay)
  proved require kept_gauges_stay

  tx.guard_rule(
    "there are at most 1,000 gauges",
    after.gauges.size() <= max_gauges,
    message: "There can be at most 1,000 gauges.",
  )
}

fn record_rules(before: State, after: State, edit tx: Tx) {
  records_have_gauges =
    after.records.all_changes(before.records, (gauge, _, _) => after.gauges.has(gauge))
  kept_records_have_gauges = tx.keeps_rule("a record belongs to a gauge", records_have_gauges)
  proved require kept_records_have_gauges

  records_stay = after.records.all_changes(before.records, (_, _, readings) => readings is not none)
  kept_records_stay = tx.keeps_rule("a record is never removed", records_stay)
  proved require kept_records_stay
}

fn stock_rules(before: State, after: State, edit tx: Tx) {
  owner_stocks = tx.role >= owner_role or after.stock == before.stock
  kept_owner_stocks = tx.keeps_rule("only the owner changes the stock", owner_stocks)
  proved require kept_owner_stocks
}

fn quote_rules(before: State, after: State, edit tx: Tx) {
  closed_quotes_stay = after.quotes.all_old_rows(before.quotes, quote => quote.is_open())
  kept_closed_quotes_stay = tx.keeps_rule("a closed quote never changes", closed_quotes_stay)
  proved require kept_closed_quotes_stay

  quotes_have_gauges = after.quotes.all_new_values(
    before.quotes,
    quote => quote.gauge,
    gauge => after.gauges.has(gauge),
  )
  kept_quotes_have_gauges = tx.keeps_rule("a quote uses a gauge", quotes_have_gauges)
  proved require kept_quotes_have_gauges

  within_limit = after.quotes.all_new_values(
    before.quotes,
    quote => quote.gauge,
    gauge => after.quotes.count_by(it => it.open_by_gauge, gauge) <= max_open_quotes,
  )
  tx.guard_rule(
    "a gauge has at most 100 open quotes",
    within_limit,
    message: "A gauge can have at most 100 open quotes.",
  )
}

fn estimate_rules(before: State, after: State, edit tx: Tx) {
  is_owner = tx.role >= owner_role
  owner_estimates = after.estimates.all_changes(before.estimates, (_, _, _) => is_owner)
  kept_owner_estimates =
    tx.keeps_rule("only the owner accepts estimates or takes them back", owner_estimates)
  proved require kept_owner_estimates

  estimates_have_gauges = after.estimates.all_changes(
    before.estimates,
    (gauge, _, saved) => saved is none or after.gauges.has(gauge),
  )
  kept_estimates_have_gauges = tx.keeps_rule("estimates belong to a gauge", estimates_have_gauges)
  proved require kept_estimates_have_gauges
}

// Who may make a decision, or undo one.
fn decision_rules(before: State, after: State, edit tx: Tx) {
  is_owner = tx.role >= owner_role
  owner_decides = after.decisions.all_changes(
    before.decisions,
    (_, earlier, _) => is_owner or earlier is not none,
  )
  kept_owner_decides = tx.keeps_rule("only the owner accepts or rejects a repair", owner_decides)
  proved require kept_owner_decides

  owner_undoes = after.decisions.all_old_rows(
    before.decisions,
    decision => is_owner or not decision.is_in_effect(),
  )
  kept_owner_undoes = tx.keeps_rule("only the owner undoes an accepted repair", owner_undoes)
  proved require kept_owner_undoes
}

// How a gauge's list of decisions may change, and how it stays in step with the readings.
fn history_rules(before: State, after: State, edit tx: Tx) {
  decisions_stay = after.decisions.all_changes(before.decisions, (_, earlier, later) => {
    earlier is not some(decision) or later == Decision { ..decision, is_withdrawn: true }
  })

  kept_decisions_stay =
    tx.keeps_rule("a decision can be withdrawn, but not altered or removed", decisions_stay)
  proved require kept_decisions_stay

  are_numbered = after.decisions.all_changes(before.decisions, ((gauge, number), earlier, _) => {
    earlier is not none or 0 <= number < after.decisions.count_under(gauge)
  })

  kept_are_numbered = tx.keeps_rule("a gauge's decisions are numbered from 0", are_numbered)
  proved require kept_are_numbered

  // Only an upload changes the readings, and it decides nothing.
  readings_stay = after.records.all_changes(before.records, (_, _, _) => false)
    or after.decisions.all_changes(before.decisions, (_, earlier, _) => earlier is not none)
  kept_readings_stay =
    tx.keeps_rule("deciding on a repair leaves the uploaded readings as they were", readings_stay)
  proved require kept_readings_stay

  withdrawn_by_uploads = after.decisions.all_changes(before.decisions, ((gauge, _), earlier, _) => {
    earlier is none or after.records.get(gauge) != before.records.get(gauge)
  })

  tx.guard_rule(
    "a decision is only withdrawn when its gauge's readings change",
    withdrawn_by_uploads,
  )

  // A history with a gap in it can't be read, and the change is refused already.
  if not (decisions_stay and are_numbered) { return }

  repairs_fit = gauges_to_replay(before, after)
    .all(gauge => history.replay(after.uploaded(gauge), after.history(gauge)) is not none)
  tx.guard_rule("accepted repairs fit their gauge's readings", repairs_fit)
}

// The gauges whose readings or decisions have changed. They're gathered first, so that a gauge with
// thousands of new decisions is replayed only once.
fn gauges_to_replay(before: State, after: State) -> Set<Text> {
  // `all_changes` is how a table lists the rows that changed, and it goes on while it's given true.
  var gauges = Set<Text>()
  _ = after.records.all_changes(before.records, (gauge, _, _) => {
    gauges.add(gauge)
    true
  })

  _ = after.decisions.all_changes(before.decisions, ((gauge, _), _, _) => {
    gauges.add(gauge)
    true
  })

  gauges
}
