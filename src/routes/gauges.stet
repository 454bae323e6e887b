// The routes for farmers' gauges.
import error
import json { Json }
import server/http { Created, Reply, Request, Response, SignedIn }
import server/verbs { Verbs }
import ../place { Latitude, Longitude, Place }
import ../state { database, Gauge, Name }
import ./common/paging { PageWanted }

pub fn add_routes(edit router: http.Router<Text>) {
  router.read("GET /gauges", list)
  router.write("POST /gauges", create)
  router.write("PUT /gauges/:gauge", correct)
}

data GaugeForm is Json { name: Name, latitude: Latitude, longitude: Longitude }

fn GaugeForm.gauge(self) -> Gauge {
  Gauge { name: @name, place: Place { latitude: @latitude, longitude: @longitude } }
}

data GaugeView is Json { id: Text, name: Text, latitude: F64, longitude: F64 }

fn GaugeView.new(id: Str, gauge: Gauge) -> GaugeView {
  GaugeView {
    id,
    name: gauge.name,
    latitude: gauge.place.latitude,
    longitude: gauge.place.longitude,
  }
}

data GaugeList { gauges: List<GaugeView>, next: Text? }
GaugeList is Json { writes_null = true }

fn list(_: SignedIn<Text>, request: Request, wanted: PageWanted) -> GaugeList {
  database.read(request, state => {
    page = state.gauges.all().page(wanted.from, wanted.limit, (id, gauge) => GaugeView(id, gauge))
    GaugeList { gauges: page.items, next: page.next }
  })
}

fn create(caller: SignedIn<Text>, request: Request, form: GaugeForm) -> Response {
  database.write(request, caller, (state, tx) => {
    id = tx.new_id()
    state.gauges.insert(id, form.gauge())
    Created(GaugeView(id, form.gauge())).respond()
  })
}

fn correct(caller: SignedIn<Text>, request: Request, gauge: Str, form: GaugeForm) -> Response {
  database.write(request, caller, (state, _) => {
    if not state.gauges.has(gauge) { fail error.not_found() }
    state.gauges.put(gauge, form.gauge())
    http.json_of(200, GaugeView(gauge, form.gauge()))
  })
}
