// Clearing stale reservations.
import tasks
import server/scenarios { anonymous, wait }
import ../main { crash_and_restart }
import ../samples { after, body_of, broadcast, on }
import ../terms { Terms }
import ./examples {
  after_vix_streaming, first_of_march, mega_broadcast, new_year, nova_broadcast,
  nova_broadcast_from, vix_streaming_after,
}
import ./office { clear_as, new_drama_path, streaming_since_march, with_office }
import ./replies { deals_in, range_at, refusal, standing }

with scenarios

test "clearing cancels the reservations that start before its date, but not on it" {
  with_office(office => {
    stale = office.baran.post(office.deals, body_of(nova_broadcast_from(first_of_march - 1)))
      .text_at("id")
    for day in [first_of_march, first_of_march + 1] { _ = office.reserve(nova_broadcast_from(day)) }
    expect standing(office.show(stale)) == "reserved 1"
    expect office.clear("2026-03-01") == [stale]
    expect office.show(stale).status() == 404

    left = office.list()
    crash_and_restart()
    expect office.show(stale).status() == 404
    expect clear_as(office.meral, office.drama, "2026-03-01").json_at("canceled") == "[]"
    expect office.list().body == left.body and left.int_at("deals.size") == 2
  })
}

test "clearing frees days in the report, for its own drama alone" {
  with_office(office => {
    nova = office.reserve(nova_broadcast())
    other = "{new_drama_path(office.meral, "Anne")}/deals"
    untouched = office.ayla.post(other, body_of(nova_broadcast())).text_at("id")
    expect office.first_safe_to_stream("ES") == "2026-12-07"
    expect office.clear("2026-03-02") == [nova]
    expect office.first_safe_to_stream("ES") == "2026-03-01"
    expect office.availability(streaming_since_march).json_at("obstacles") == "[]"
    expect standing(office.ayla.get("{other}/{untouched}")) == "reserved 1"
  })
}

test "a reservation isn't stale until its latest start has passed" {
  with_office(office => {
    mega = office.reserve(mega_broadcast(office.sell(nova_broadcast())))
    expect range_at(office.show(mega), "start") == "2026-07-09 to 2026-10-07"
    expect office.clear("2026-10-07").is_empty()
    expect office.clear("2026-10-08") == [mega]
  })
}

test "clearing goes by the start that recorded airings have narrowed" {
  with_office(office => {
    nova = office.sell(nova_broadcast())
    mega = office.reserve(mega_broadcast(nova))
    expect office.record(nova, "premiere", "2026-03-10").status() == 200
    expect office.record(nova, "finale", "2026-07-15").status() == 200
    expect office.clear("2026-08-14").is_empty()
    expect office.clear("2026-08-15") == [mega]
  })
}

test "clearing leaves confirmed, secured and disputed deals" {
  with_office(office => {
    nova = office.sell(nova_broadcast())
    vix = office.sell_secured(vix_streaming_after(nova))
    expect office.clear("2026-12-31").is_empty()

    _ = office.sell(Terms { ..vix_streaming_after(nova), start: on(after_vix_streaming) })
    expect office.force(nova, "premiere", "2026-04-10").status() == 200
    expect standing(office.show(vix)) == "disputed 1"
    expect office.show(vix).text_at("dates.start.latest") == "2026-12-17"
    expect office.clear("2026-12-31").is_empty()
  })
}

test "a chain of stale reservations is cleared in one call, and listed in its order" {
  with_office(office => {
    nova = office.reserve(nova_broadcast())
    mega = office.reserve(mega_broadcast(nova))
    expect office.clear("2026-10-08") == [nova, mega]
    expect office.list().json_at("deals") == "[]"
  })
}

test "a stale reservation that a live one follows stays, and the others are still cleared" {
  with_office(office => {
    nova = office.reserve(nova_broadcast())
    mega = office.reserve(mega_broadcast(nova))
    early = office.reserve(broadcast("MX", after(nova, :premiere, 0)))
    alone = office.reserve(nova_broadcast())
    expect office.clear("2026-10-07") == [early, alone]
    expect office.clear("2026-10-08") == [nova, mega]
  })
}

test "only a manager clears, and only before a date that's no later than today" {
  with_office(office => {
    nova = office.reserve(nova_broadcast())
    expect clear_as(anonymous(), office.drama, "2027-03-01").status() == 401
    expect clear_as(office.ayla, office.drama, "2027-03-01").status() == 403
    expect clear_as(office.meral, "/dramas/unknown", "2027-03-01").status() == 404
    for body in ["", `{}`, `{"before":null}`, `{"before":"2026-02-30"}`] {
      expect office.meral.post("{office.drama}/reservations/clear", body).status() == 400
    }

    wait(14h)  // It's now just after 23:00 UTC, when much of the world has begun tomorrow.
    for before in ["2027-03-02", "9999-12-31"] {
      expect refusal(clear_as(office.meral, office.drama, before)) == "422 not_yet_stale"
    }

    expect office.clear("0227-03-01").is_empty()
    expect office.clear("2027-03-01") == [nova]
    wait(1h)
    expect office.clear("2027-03-02").is_empty()
  })
}

test "clearing never takes a reservation that was confirmed, moved or followed just before it" {
  rescue = each("confirm", "amend", "follow")
  with_office(office => {
    nova = office.reserve(nova_broadcast())
    replies = simulate(only: [], () => tasks.map_index(3, i => match (i, rescue) {
      (0, "confirm") => office.confirm(nova)
      (0, "amend") => office.amend_as_sold(nova, 1, nova_broadcast_from(new_year))
      (0, _) => office.ayla.post(office.deals, body_of(mega_broadcast(nova)))
      else => clear_as(office.meral, office.drama, "2026-03-02")
    }))

    canceled = replies[1..].flat_map(reply => deals_in(reply, "canceled").keys())
    if replies[0].status() is 200 | 201 {
      expect canceled.is_empty() and office.show(nova).status() == 200
    } else {
      expect canceled == [nova] and office.list().json_at("deals") == "[]"
      expect refusal(replies[0])
        == if rescue == "follow" { "422 no_such_trigger" } else { "404 no_such_deal" }
    }
  })
}
