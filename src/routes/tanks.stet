// The routes for the list of stocked tank sizes.
import json { Json }
import server/http { Request, Response, SignedIn }
import server/verbs { Verbs }
import ../sizing { Stock }
import ../state { database }
import ../tank { Litres }
import ./common/callers { Owner }

pub fn add_routes(edit router: http.Router<Text>) {
  router.read("GET /tanks", show)
  router.write("PUT /tanks", restock)
}

type Sizes = List<Litres> where it.size <= 100, "can have at most 100 sizes"

data StockForm is Json { litres: Sizes }
data StockView is Json { litres: List<Litres> }

fn show(_: SignedIn<Text>) -> StockView { StockView { litres: database.state().stock.sizes } }

fn restock(owner: Owner, request: Request, form: StockForm) -> Response {
  var sizes = form.litres.sorted()
  sizes.dedup()
  database.write(request, owner, (state, _) => {
    state.stock = Stock { sizes }
    http.json_of(200, StockView { litres: sizes })
  })
}
