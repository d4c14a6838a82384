// These tests break each rule in `State.rules` on purpose. The routes never do, so nothing else
// would notice if a rule were weakened or removed.
import ./samples { broadcast, on }

// Returns whether the rules let Ayla, who is an agent, make this edit. The drama has a reservation
// of hers, one of Baran's, and a deal of hers that's been confirmed.
fn is_allowed<E>(make_edit: fn(edit State) fails E) -> Bool {
  var before = State {}, schedule = Schedule.new()
  for (id, agent) in [("own", "ayla"), ("other", "baran"), ("sold", "ayla")] {
    schedule.reserve(id, broadcast("ES", on(0)), agent)
  }

  schedule.confirm("sold", 1)
  before.dramas.insert("ezel", Drama { title: "Ezel", schedule })
  var after = copy before, tx = saved_state.fake_tx("ayla", Moment.epoch())
  make_edit(edit after)
  saved_state.run_rules(before, after, edit tx)
  tx.broken_rule is none
}

fn is_allowed_in_schedule(change: fn(edit Schedule) fails Refusal) -> Bool {
  is_allowed(state => state.edit_schedule("ezel", change))
}

test "an agent can't change the catalog" {
  expect not is_allowed(state => state.dramas.insert("anne", Drama { title: "Anne" }))
  expect not is_allowed(state => state.dramas.remove("ezel"))
}

test "an agent changes only their own reservations" {
  (id, chile) = (each("own", "other", "sold"), broadcast("CL", on(0)))
  is_own = id == "own"
  expect is_allowed_in_schedule(schedule => schedule.amend(id, 1, chile, says_sold: true)) == is_own
  expect is_allowed_in_schedule(schedule => schedule.cancel(id, says_sold: true)) == is_own
}

test "an agent can't confirm or secure a deal, or reserve in another's name" {
  chile = broadcast("CL", on(0))
  expect is_allowed_in_schedule(schedule => schedule.reserve("new", chile, "ayla"))
  expect not is_allowed_in_schedule(schedule => schedule.reserve("new", chile, "baran"))
  expect not is_allowed_in_schedule(schedule => {
    schedule.amend("own", 1, chile)
    schedule.confirm("own", 2)
  })

  expect not is_allowed_in_schedule(schedule => {
    schedule.amend("own", 1, chile)
    schedule.secure("own", 2)
  })
}

test "an agent can't record an airing, even on a deal that they reserved" {
  expect not is_allowed_in_schedule(schedule => schedule.record("sold", :premiere, 0))
  expect not is_allowed_in_schedule(schedule => schedule.force_airing("sold", :premiere, 50))
}

// Returns whether the rules let a manager make this edit, to a catalog that has Ezel twice.
fn may_manager(make_edit: fn(edit State)) -> Bool {
  var before = State {}
  for (id, title) in [("ezel", "Ezel"), ("double", "Ezel"), ("anne", "Anne")] {
    before.dramas.insert(id, Drama { title })
  }

  var after = copy before, tx = saved_state.fake_tx("meral", Moment.epoch(), manager_role)
  make_edit(edit after)
  saved_state.run_rules(before, after, edit tx)
  tx.broken_rule is none
}

test "no drama is added or renamed under a title that another has" {
  (id, title) = (each("new", "double"), each("ANNE", "Sıla"))
  expect may_manager(state => state.dramas.put(id, Drama { title })) == (title == "Sıla")
  expect not may_manager(state => {
    for key in ["one", "two"] { state.dramas.insert(key, Drama { title: "Sıla" }) }
  })
}
