// The routes for quotes. An open quote's recommendation is worked out whenever it's read, so it's
// never behind the readings or the stock.
import error
import json { Json }
import server/http { Created, Reply, Request, Response, SignedIn }
import server/verbs { Verbs }
import ../sizing { Advice, Recommendation }
import ../state { database, Name, Quote, State }
import ../tank { DaysInAYear, Household, Litres, RoofArea }
import ./common/bodies { RecommendationView }
import ./common/paging { PageWanted }
import ./common/time_limits

pub fn add_routes(edit router: http.Router<Text>) {
  router.with(time_limits.long_read, group => group.read("GET /quotes", list))
  router.read("GET /quotes/:quote", show)
  router.write("POST /quotes", create)
  router.write("PUT /quotes/:quote", revise)
  router.write("POST /quotes/:quote/close", close)
}

data QuoteForm is Json {
  customer: Name,
  gauge: Text,
  roof_m2: RoofArea,
  daily_litres: Litres,
  max_empty_days: DaysInAYear,
}

fn QuoteForm.quote(self, state: State) -> Quote {
  if not state.gauges.has(@gauge) {
    fail error.with_field(error.bad_request("isn't a gauge's id"), "gauge")
  }

  home = Household {
    roof_m2: @roof_m2,
    daily_litres: @daily_litres,
    max_empty_days: @max_empty_days,
  }

  Quote { customer: @customer, gauge: @gauge, home }
}

data QuoteView is Json {
  id: Text,
  customer: Text,
  gauge: Text,
  roof_m2: RoofArea,
  daily_litres: Litres,
  max_empty_days: DaysInAYear,
  is_open: Bool,
  recommendation: RecommendationView,
  recorded_days: Int,
  missing_days: Int,
  estimated_days: Int,
  if_missing_days_were_left_out: RecommendationView,
  if_missing_days_were_dry: RecommendationView,
}

fn QuoteView.new(state: State, id: Str, quote: Quote) -> QuoteView {
  claim result.shows(state.advice_for(quote))
  claim result.id == id and result.is_open == (quote.closed_with is none)

  advice = state.advice_for(quote)
  QuoteView {
    id,
    customer: quote.customer,
    gauge: quote.gauge,
    roof_m2: quote.home.roof_m2,
    daily_litres: quote.home.daily_litres,
    max_empty_days: quote.home.max_empty_days,
    is_open: quote.is_open(),
    recommendation: RecommendationView(advice.recommendation),
    recorded_days: advice.recorded_days,
    missing_days: advice.missing_days,
    estimated_days: advice.estimated_days,
    if_missing_days_were_left_out: RecommendationView(advice.if_missing_were_left_out),
    if_missing_days_were_dry: RecommendationView(advice.if_missing_were_dry),
  }
}

spec fn QuoteView.shows(self, advice: Advice) -> Bool {
  @recommendation.shows(advice.recommendation)
    and @recorded_days == advice.recorded_days
    and @missing_days == advice.missing_days
    and @estimated_days == advice.estimated_days
    and @if_missing_days_were_left_out.shows(advice.if_missing_were_left_out)
    and @if_missing_days_were_dry.shows(advice.if_missing_were_dry)
}

data QuoteList { quotes: List<QuoteView>, next: Text? }
QuoteList is Json { writes_null = true }

fn list(_: SignedIn<Text>, request: Request, wanted: PageWanted) -> QuoteList {
  database.read(request, state => {
    page =
      state.quotes.all().page(wanted.from, wanted.limit, (id, quote) => QuoteView(state, id, quote))
    QuoteList { quotes: page.items, next: page.next }
  })
}

fn show(_: SignedIn<Text>, request: Request, quote: Str) -> QuoteView {
  database.read(request, state => QuoteView(state, quote, error.found(state.quotes.get(quote))))
}

fn create(caller: SignedIn<Text>, request: Request, form: QuoteForm) -> Response {
  database.write(request, caller, (state, tx) => {
    (id, new) = (tx.new_id(), form.quote(state))
    state.quotes.insert(id, new)
    Created(QuoteView(state, id, new)).respond()
  })
}

fn revise(caller: SignedIn<Text>, request: Request, quote: Str, form: QuoteForm) -> Response {
  database.write(request, caller, (state, _) => {
    _ = open_quote(state, quote)
    revised = form.quote(state)
    state.quotes.put(quote, revised)
    http.json_of(200, QuoteView(state, quote, revised))
  })
}

fn close(caller: SignedIn<Text>, request: Request, quote: Str) -> Response {
  database.write(request, caller, (state, _) => {
    open = open_quote(state, quote)
    closed = Quote { ..open, closed_with: state.advice_for(open) }
    state.quotes.put(quote, closed)
    http.json_of(200, QuoteView(state, quote, closed))
  })
}

fn open_quote(state: State, id: Str) -> Quote {
  quote = error.found(state.quotes.get(id))
  if not quote.is_open() { fail error.conflict("the quote is closed", code: "closed") }
  quote
}
