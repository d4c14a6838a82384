// Amending and canceling a deal.
import json
import tasks
import server/scenarios
import ../main { crash_and_restart }
import ../samples { after, amendment, body_of, broadcast, on, spanish_in }
import ../terms { Leeway, Point, Terms }
import ./examples {
  after_the_holdback, after_vix_streaming, first_of_march, mega_broadcast, mega_streaming_from,
  new_year, nova_broadcast, nova_broadcast_from, nova_holding_back_until, streaming_for,
  vix_streaming_after,
}
import ./office { hire, with_office }
import ./replies { conflicts_in, range_at, refusal, standing, widest_period }

with scenarios

test "an agent amends or cancels a deal only while it's their own reservation" {
  with_office(office => {
    id = office.reserve(broadcast("ES", on(new_year)))
    (path, later) = (office.path(id), broadcast("ES", on(new_year + 31)))
    expect refusal(office.baran.put(path, amendment(1, later))) == "403 not_allowed"
    expect refusal(office.baran.delete(path)) == "403 not_allowed"
    expect office.ayla.put(path, amendment(1, later)).text_at("dates.start.earliest")
      == "2027-02-01"

    // The manager last saw the terms before that.
    expect refusal(office.confirm(id)) == "409 stale_revision"
    expect refusal(office.amend_as_sold(id, 1, later)) == "409 stale_revision"
    expect office.confirm(id, revision: 2).status() == 200
    expect refusal(office.ayla.put(path, amendment(2, later))) == "403 not_allowed"
    expect refusal(office.ayla.delete(path)) == "403 not_allowed"
    expect office.cancel_as_sold(id).status() == 204
    expect office.show(id).status() == 404
  })
}

test "a manager who last saw a reservation can't cancel or amend it once it's sold" {
  with_office(office => {
    nova = office.reserve(nova_broadcast())
    expect standing(office.confirm(nova)) == "confirmed 1"
    (path, shown) = (office.path(nova), office.show(nova))
    (mert, bare) = (hire(office.meral, "mert", "manager"), nova_broadcast([]))
    for unflagged in [path, "{path}?sold=false"] {
      expect refusal(mert.delete(unflagged)) == "409 is_sold"
      expect refusal(mert.put(unflagged, amendment(1, bare))) == "409 is_sold"
      expect refusal(mert.put(unflagged, amendment(2, bare))) == "409 stale_revision"
    }

    flagged = office.sold_path(nova)
    for target in [path, flagged] {
      expect refusal(office.ayla.delete(target)) == "403 not_allowed"
      expect refusal(office.ayla.put(target, amendment(1, bare))) == "403 not_allowed"
    }

    expect office.show(nova).body == shown.body
    expect office.first_safe_to_stream("ES") == "2026-12-07"
    expect standing(mert.put(flagged, amendment(1, bare))) == "confirmed 2"
    expect mert.delete(flagged).status() == 204
  })
}

test "saying that a deal is sold makes no difference to a reservation" {
  with_office(office => {
    for query in ["", "?sold=false", "?sold=true"] {
      for caller in [office.ayla, office.meral] {
        target = office.path(office.reserve(nova_broadcast())) + query
        expect refusal(office.baran.delete(target)) == "403 not_allowed"
        expect standing(caller.put(target, amendment(1, nova_broadcast([])))) == "reserved 2"
        expect caller.delete(target).status() == 204
      }
    }
  })
}

test "a secured or disputed deal is sold too, and that's the first reason not to cancel one" {
  with_office(office => {
    nova = office.sell(nova_broadcast())
    vix = office.sell_secured(vix_streaming_after(nova))
    paths = [office.path(nova), office.path(vix)]
    for path in paths { expect refusal(office.meral.delete(path)) == "409 is_sold" }
    expect refusal(office.cancel_as_sold(nova)) == "409 has_dependents"

    _ = office.sell(mega_streaming_from(after_vix_streaming))
    expect office.force(nova, "premiere", "2026-04-10").status() == 200
    expect standing(office.show(vix)) == "disputed 1"
    for path in paths { expect refusal(office.meral.delete(path)) == "409 is_sold" }
    expect office.cancel_as_sold(vix).status() == 204
  })
}

test "an amendment that names no revision can't drop a holdback" {
  with_office(office => {
    id = office.sell(nova_broadcast(["ES", "CL"]))
    longer = body_of(Terms { ..nova_broadcast(), days: 400 })
    reply = office.meral.put(office.sold_path(id), longer)
    expect office.first_safe_to_stream("CL") == "2026-12-07"
    expect reply.status() == 400 and reply.text_at("field") == "revision"
  })
}

test "an amendment to terms that a colleague has since replaced is refused" {
  with_office(office => {
    (id, with_chile) = (office.sell(nova_broadcast()), nova_broadcast(["ES", "CL"]))
    expect standing(office.amend_as_sold(id, 1, with_chile)) == "confirmed 2"
    for revision in [1, 3] {
      reply = office.amend_as_sold(id, revision, Terms { ..nova_broadcast(), days: 400 })
      expect office.show(id).json_at("terms") == body_of(with_chile)
      expect office.first_safe_to_stream("CL") == "2026-12-07"
      expect refusal(reply) == "409 stale_revision"
    }

    expect standing(office.amend_as_sold(id, 2, Terms { ..with_chile, days: 400 })) == "confirmed 3"
  })
}

// The body with one of its members left out.
fn without(body: Str, name: Str) -> Text {
  var sent = json.decode<json.Tree>(body)
  expect sent.remove(name) is not none
  sent.json()
}

test "an amendment has to send its holdbacks, and an empty list removes them" {
  with_office(office => {
    nova = office.sell(nova_broadcast())
    longer = Terms { ..nova_broadcast([]), days: 400 }
    body = without(amendment(1, longer), "holdbacks")
    reply = office.meral.put(office.sold_path(nova), body)
    expect office.first_safe_to_stream("ES") == "2026-12-07"
    expect reply.status() == 400 and reply.text_at("field") == "holdbacks"
    shown = office.show(nova)
    expect standing(shown) == "confirmed 1" and shown.int_at("terms.days") == 365

    expect standing(office.amend_as_sold(nova, 1, longer)) == "confirmed 2"
    expect office.first_safe_to_stream("ES") == "2026-03-01"
  })
}

test "a new reservation may leave out its holdbacks, and an amendment to it may not" {
  with_office(office => {
    mega = mega_broadcast(office.sell(nova_broadcast()))
    reserved = office.ayla.post(office.deals, without(body_of(mega), "holdbacks"))
    expect reserved.status() == 201 and reserved.json_at("terms.holdbacks") == "[]"

    path = office.path(reserved.text_at("id"))
    reply = office.ayla.put(path, without(amendment(1, mega), "holdbacks"))
    expect reply.status() == 400 and reply.text_at("field") == "holdbacks"
  })
}

// The names come from the reply, so this also covers a term that's added later with a default.
test "an amendment that leaves out any of a deal's terms, or sends it as null, changes nothing" {
  terms = each(nova_broadcast([]), nova_broadcast(["ES"]), nova_broadcast(["ES", "CL"]))
  is_sold = each(false, true)
  with_office(office => {
    id = if is_sold { office.sell(terms) } else { office.reserve(terms) }
    shown = office.show(id)
    for name in json.decode<Map<Text, json.Tree>>(shown.json_at("terms")).keys() {
      left_out = without(amendment(1, terms), name)
      for body in [left_out, "\{\"{name}\":null,{left_out[1..]}"] {
        reply = office.meral.put(office.sold_path(id), body)
        expect reply.status() == 400 and reply.text_at("field") == name
        expect office.show(id).body == shown.body
      }
    }
  })
}

test "a sold deal can't pass to another buyer while a holdback would then bind it, or its rival" {
  with_office(office => {
    (nova, own) = (office.sell(nova_broadcast()), office.sell(streaming_for("Nova")))
    expect refusal(office.amend_as_sold(own, 1, streaming_for("Vix"))) == "409 conflict"
    expect refusal(office.amend_as_sold(nova, 1, Terms { ..nova_broadcast(), buyer: "Vix" }))
      == "409 conflict"

    for is_restarted in [false, true] {
      if is_restarted { crash_and_restart() }
      for shown in [office.show(nova), office.show(own)] {
        expect standing(shown) == "confirmed 1" and shown.text_at("terms.buyer") == "Nova"
      }
    }

    expect standing(office.amend_as_sold(own, 1, streaming_for("Vix", after_the_holdback)))
      == "confirmed 2"
  })
}

test "a confirmed deal is secured once it's amended into a holdback that it waits out" {
  with_office(office => {
    nova = office.sell(nova_broadcast())
    vix = office.sell(vix_streaming_after(nova, 181))
    expect standing(office.amend_as_sold(vix, 1, vix_streaming_after(nova))) == "secured 2"
    expect office.list().text_at("deals.1.status") == "secured"
    expect conflicts_in(office.show(nova)) == ["Vix secured waited_out"]
  })
}

test "an amendment to either deal can't end the waiting while their widest days overlap" {
  with_office(office => {
    nova = office.sell(nova_broadcast())
    vix = office.sell_secured(vix_streaming_after(nova))
    for (id, terms) in [
      (vix, vix_streaming_after(nova, 90)),
      (vix, Terms { ..vix_streaming_after(nova), start: on(20_727) }),  // 2026-10-01
      (nova, nova_holding_back_until(Point { event: :finale, days: 91 })),
      (nova, nova_holding_back_until(Point { event: :end, days: -84 })),
    ] {
      expect refusal(office.amend_as_sold(id, 1, terms)) == "409 conflict"
    }

    longer = Terms { ..nova_broadcast(), finale: Leeway { min_days: 100, max_days: 200 } }
    expect standing(office.amend_as_sold(nova, 1, longer)) == "confirmed 2"
    expect standing(office.show(vix)) == "secured 1"
    expect widest_period(office.show(vix)) == "2026-09-08 to 2028-01-15"

    shorter = nova_holding_back_until(Point { event: :finale })
    expect standing(office.amend_as_sold(nova, 2, shorter)) == "confirmed 3"
    expect standing(office.show(vix)) == "confirmed 1"
  })
}

test "of ten amendments to one revision that are sent at once, exactly one is kept" {
  with_office(office => {
    id = office.sell(nova_broadcast())
    sent = List.filled_by(10, i => Terms { ..nova_broadcast(), days: 400 + i })
    replies =
      simulate(only: [], () => tasks.map_index(10, i => office.amend_as_sold(id, 1, sent[i])))
    expect replies.count(reply => reply.status() == 200) == 1
    for i, reply in replies {
      if reply.status() == 200 {
        expect office.show(id).json_at("terms") == body_of(sent[i])
      } else {
        expect refusal(reply) == "409 stale_revision"
      }
    }

    expect standing(office.show(id)) == "confirmed 2"
    expect refusal(office.ayla.put(office.path(id), amendment(1, nova_broadcast())))
      == "403 not_allowed"
  })
}

test "when two amendments would close a circle together, one is refused" {
  with_office(office => {
    ids = List.filled_by(2, _ => office.reserve(broadcast("ES", on(new_year))))
    statuses = simulate(only: [], () => tasks.map_index(2, i => {
      terms = broadcast("ES", after(ids[1 - i], :finale, 0))
      office.ayla.put(office.path(ids[i]), amendment(1, terms)).status()
    }))

    expect statuses.sorted() == [200, 409]
  })
}

test "an agent's amendment never lands on a deal that's confirmed at the same time" {
  with_office(office => {
    id = office.reserve(broadcast("ES", on(new_year)))
    statuses = simulate(only: [], () => tasks.map_index(2, i => match i {
      0 => office.confirm(id).status()
      else => office.ayla.put(office.path(id), amendment(1, broadcast("CL", on(0)))).status()
    }))

    shown = office.show(id)
    ending = "{statuses[0]} {statuses[1]} {shown.text_at("status")} {shown.int_at("revision")}"
    expect ending is "200 403 confirmed 1" | "409 200 reserved 2"
  })
}

test "a reservation that's confirmed as it's canceled or amended is never changed once sold" {
  is_canceled = each(true, false)
  with_office(office => {
    nova = office.reserve(nova_broadcast())
    path = office.path(nova)
    replies = simulate(only: [], () => tasks.map_index(2, i => match (i, is_canceled) {
      (0, _) => office.confirm(nova)
      (_, true) => office.meral.delete(path)
      (_, false) => office.meral.put(path, amendment(1, nova_broadcast([])))
    }))

    if replies[0].status() == 200 {
      expect standing(office.show(nova)) == "confirmed 1" and refusal(replies[1]) == "409 is_sold"
    } else if is_canceled {
      expect refusal(replies[0]) == "404 no_such_deal" and replies[1].status() == 204
      expect office.show(nova).status() == 404
    } else {
      expect refusal(replies[0]) == "409 stale_revision" and standing(replies[1]) == "reserved 2"
    }
  })
}

test "the flag that says a deal is sold can be spelled in a few ways, and has to be clear" {
  with_office(office => {
    yes = each("1", "on", "yes")
    path = office.path(office.sell(nova_broadcast()))
    for no in ["0", "no", "off"] {
      expect refusal(office.meral.delete("{path}?sold={no}")) == "409 is_sold"
    }

    for unclear in ["", "maybe", "true&sold=true"] {
      reply = office.meral.delete("{path}?sold={unclear}")
      expect reply.status() == 400 and reply.text_at("field") == "sold"
    }

    expect office.meral.delete("{path}?sold={yes}").status() == 204
  })
}

test "an amendment moves the deals that follow, without listing them or raising their revisions" {
  with_office(office => {
    nova = office.sell(nova_broadcast())
    mega = office.reserve(mega_broadcast(nova))
    reply = office.amend_as_sold(nova, 1, nova_broadcast_from(first_of_march + 365))
    expect reply.status() == 200 and not reply.body.contains("changed")

    confirmed = office.confirm(mega, revision: 1)
    expect confirmed.status() == 200 and standing(confirmed) == "confirmed 1"
    expect range_at(confirmed, "start") == "2027-07-09 to 2027-10-07"
  })
}

test "a deal that has aired can't be canceled, but can be amended, and keeps its airings" {
  with_office(office => {
    nova = office.sell(nova_broadcast())
    expect office.record(nova, "premiere", "2026-03-10").status() == 200
    expect office.record(nova, "finale", "2026-07-15").status() == 200
    expect refusal(office.cancel_as_sold(nova)) == "409 has_aired"

    portugal = Terms { ..nova_broadcast(), rights: spanish_in("PT", :broadcast) }
    moved = office.amend_as_sold(nova, 1, portugal)
    expect moved.status() == 200
    expect moved.json_at("dates.premiere.in_breach") == "false"
    expect moved.json_at("dates.finale.in_breach") == "false"
    report = office.availability("territory=ES&language=es&medium=broadcast&from=2026-03-01")
    expect report.text_at("safe.0.from") == "2026-03-01"

    later = office.amend_as_sold(nova, 2, nova_broadcast_from(first_of_march + 31))
    expect standing(later) == "confirmed 3"
    expect range_at(later, "premiere") == "2026-03-10 to 2026-03-10"
    expect later.json_at("dates.premiere.in_breach") == "true"
    expect later.json_at("dates.finale.in_breach") == "false"
  })
}
