// The routes for a drama's deals.
import json { Json }
import server/http { Created, Reply, Request, Response, SignedIn }
import server/verbs { Verbs }
import ./state { database }
import ./terms { Terms }
import ./views { deal_view, DealView }

pub fn add_routes(edit router: http.Router<Text>) {
  router.read("GET /dramas/:drama/deals", list)
  router.write("POST /dramas/:drama/deals", reserve)
  router.read("GET /dramas/:drama/deals/:id", show)
}

data DealList is Json { deals: List<DealView> }

fn list(_: SignedIn<Text>, request: Request, drama: Str) -> DealList {
  database.read(request, state => state.read_schedule(drama, schedule => {
    DealList { deals: schedule.windows.map((id, window) => deal_view(id, window)) }
  }))
}

fn show(_: SignedIn<Text>, request: Request, drama: Str, id: Str) -> DealView {
  database.read(request, state => state.read_schedule(drama, schedule => {
    deal_view(id, schedule.window(id))
  }))
}

fn reserve(caller: SignedIn<Text>, request: Request, drama: Str, terms: Terms) -> Response {
  database.write(request, caller, (state, tx) => state.edit_schedule(drama, schedule => {
    id = tx.new_id()
    schedule.reserve(id, terms, tx.user_id)
    Created(deal_view(id, schedule.window(id))).respond()
  }))
}
