// Each of these runs many times, with a different fault inside `simulate`: a crash, a power loss, a
// full disk or a failed sync.
import tasks
import server/scenarios
import ../samples { after, amendment, body_of, broadcast, on }
import ./examples { mega_broadcast, new_year, nova_broadcast }
import ./office { clear_as, with_office }
import ./replies { range_at }

with scenarios

test "whatever fails, what was acknowledged is kept and a retry doesn't reserve twice" {
  with_office(office => {
    spain = office.sell(broadcast("ES", on(new_year)))
    chile = office.reserve(broadcast("CL", after(spain, :premiere, 0)))
    agent = office.ayla.with_header("idempotency-key", "mexico")
    mexico = body_of(broadcast("MX", on(new_year)))
    replies = simulate(() => tasks.map_index(3, i => match i {
      0 => office.record(spain, "premiere", "2027-01-05")
      1 => office.confirm(chile)
      else => agent.post(office.deals, mexico)
    }))

    // An airing and the dates that follow from it are saved together, or not at all.
    expect range_at(office.show(chile), "start") == range_at(office.show(spain), "premiere")
    if replies[0].end is :status(200) {
      expect range_at(office.show(chile), "start") == "2027-01-05 to 2027-01-05"
    }

    if replies[1].end is :status(200) { expect office.show(chile).text_at("status") == "confirmed" }
    if replies[2].end is :status(201) {
      expect office.show(replies[2].text_at("id")).status() == 200
    }

    expect agent.post(office.deals, mexico).status() == 201
    expect office.list().int_at("deals.size") == 3
  })
}

test "whatever fails, an amendment, a cancellation and a dispute are kept once acknowledged" {
  with_office(office => {
    spain = office.sell(broadcast("ES", on(new_year)))
    chile = office.sell(broadcast("CL", after(spain, :premiere, 0)))
    _ = office.sell(broadcast("CL", on(new_year + 110)))
    mexico = office.reserve(broadcast("MX", on(new_year)))
    peru = office.reserve(broadcast("PE", on(new_year)))
    replies = simulate(() => tasks.map_index(3, i => match i {
      0 => office.force(spain, "premiere", "2027-01-12")
      1 => office.ayla.put(office.path(mexico), amendment(1, broadcast("MX", on(new_year + 1))))
      else => office.ayla.delete(office.path(peru))
    }))

    // An airing and the dispute that it causes are saved together, or not at all.
    has_aired = office.show(spain).json_at("dates.premiere.aired") == "true"
    expect office.show(chile).text_at("status") == if has_aired { "disputed" } else { "confirmed" }
    if replies[0].end is :status(200) { expect has_aired }
    if replies[1].end is :status(200) { expect office.show(mexico).int_at("revision") == 2 }
    if replies[2].end is :status(204) { expect office.show(peru).status() == 404 }
  })
}

test "whatever fails, clearing is saved whole or not at all, and a retry gets the whole list" {
  with_office(office => {
    nova = office.reserve(nova_broadcast())
    _ = office.reserve(mega_broadcast(nova))
    listed = office.list().json_at("deals")
    manager = office.meral.with_header("idempotency-key", "clear")
    reply = simulate(() => clear_as(manager, office.drama, "2026-10-08"))

    left = office.list().json_at("deals")
    expect left == "[]" or left == listed and reply.end is not :status(200)
    expect clear_as(manager, office.drama, "2026-10-08").json_at("canceled") == listed
  })
}
