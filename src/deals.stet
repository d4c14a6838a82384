// The routes for a drama's deals.
import format
import json { Json }
import time { Date }
import server/http { Created, Reply, Request, Response, SignedIn, Staff }
import server/verbs { Verbs }
import ./access { may_change }
import ./named_terms { NamedTerms }
import ./queries { KnownNames, names_in }
import ./refusal { Refusal }
import ./schedule { Schedule }
import ./state { database }
import ./views { canceled_view, deal_view, DealView, full_view }

const amend_route = "PUT /dramas/:drama/deals/:id"
const cancel_route = "DELETE /dramas/:drama/deals/:id"

// Whether the sender of an amendment or a cancellation knows that the deal is sold.
data SoldFlag is http.Query { sold: Bool = false }

pub const write_parameters: KnownNames =
  Map.of_pairs([(amend_route, names_in<SoldFlag>()), (cancel_route, names_in<SoldFlag>())])

pub fn add_routes(edit router: http.Router<Text>) {
  router.read("GET /dramas/:drama/deals", list)
  router.write("POST /dramas/:drama/deals", reserve)
  router.read("GET /dramas/:drama/deals/:id", show)
  router.write(amend_route, amend)
  router.write(cancel_route, cancel)
  router.write("POST /dramas/:drama/deals/:id/confirm", confirm)
  router.write("POST /dramas/:drama/deals/:id/secure", secure)
  router.write("POST /dramas/:drama/reservations/clear", clear_stale)
}

data DealList is Json { deals: List<DealView> }

fn list(_: SignedIn<Text>, request: Request, drama: Str) -> DealList {
  database.read(request, state => state.read_schedule(drama, schedule => {
    DealList {
      deals: schedule.windows.map((id, window) => deal_view(id, window, schedule.windows)),
    }
  }))
}

fn show(_: SignedIn<Text>, request: Request, drama: Str, id: Str) -> DealView {
  database.read(request, state => state.read_schedule(drama, schedule => full_view(schedule, id)))
}

fn reserve(caller: SignedIn<Text>, request: Request, drama: Str, sent: NamedTerms) -> Response {
  terms = sent.to_terms()
  database.write(request, caller, (state, tx) => state.edit_schedule(drama, schedule => {
    id = tx.new_id()
    schedule.reserve(id, terms, tx.user_id)
    Created(full_view(schedule, id)).respond()
  }))
}

data Amendment is Json { revision: Int, terms: format.Flat<NamedTerms> }

fn amend(
  caller: SignedIn<Text>,
  request: Request,
  drama: Str,
  id: Str,
  query: SoldFlag,
  sent: Amendment,
) -> Response {
  // The revision and the flag are the client's. Any that were looked up here would always be right.
  claim before Schedule.amend(_, amended, revision, _, says_sold) {
    amended == id and revision == sent.revision and says_sold == query.sold
  }

  // A deal is left with just the holdbacks that were listed, and none is lost for want of a list.
  claim before Schedule.amend(_, _, _, terms, _) {
    sent.terms.value.holdbacks is some(listed) and terms.holdbacks.size == listed.size
  }

  terms = sent.terms.value.to_amended_terms()
  database.write(request, caller, (state, tx) => state.edit_schedule(drama, schedule => {
    if not may_change(tx.user_id, tx.role, schedule.window(id).deal) { fail Refusal.not_allowed }
    schedule.amend(id, sent.revision, terms, says_sold: query.sold)
    http.json_of(200, full_view(schedule, id))
  }))
}

fn cancel(
  caller: SignedIn<Text>,
  request: Request,
  drama: Str,
  id: Str,
  query: SoldFlag,
) -> Response {
  claim before Schedule.cancel(_, canceled, says_sold) {
    canceled == id and says_sold == query.sold
  }

  database.write(request, caller, (state, tx) => state.edit_schedule(drama, schedule => {
    if not may_change(tx.user_id, tx.role, schedule.window(id).deal) { fail Refusal.not_allowed }
    schedule.cancel(id, says_sold: query.sold)
    http.empty(204)
  }))
}

data Clearing is Json { before: Date }

fn clear_stale(manager: Staff<Text>, request: Request, drama: Str, sent: Clearing) -> Response {
  database.write(request, manager, (state, tx) => state.edit_schedule(drama, schedule => {
    uncleared = copy schedule
    schedule.clear_stale(sent.before.day_number(), today: time.date(tx.now).day_number())
    http.json_of(200, canceled_view(uncleared, schedule))
  }))
}

data Approval is Json { revision: Int }

fn confirm(
  manager: Staff<Text>,
  request: Request,
  drama: Str,
  id: Str,
  sent: Approval,
) -> Response {
  approve(manager, request, drama, id, schedule => schedule.confirm(id, sent.revision))
}

fn secure(manager: Staff<Text>, request: Request, drama: Str, id: Str, sent: Approval) -> Response {
  approve(manager, request, drama, id, schedule => schedule.secure(id, sent.revision))
}

fn approve(
  manager: Staff<Text>,
  request: Request,
  drama: Str,
  id: Str,
  change: pure fn(edit Schedule) fails Refusal,
) -> Response {
  database.write(request, manager, (state, _) => state.edit_schedule(drama, schedule => {
    change(edit schedule)
    http.json_of(200, full_view(schedule, id))
  }))
}
