// Deals that wait out a holdback.
import tasks
import server/scenarios
import ../main { crash_and_restart }
import ../samples { after, amendment, broadcast, on }
import ../terms { Point, Terms }
import ./examples {
  after_vix_streaming, first_of_march, holdback_of, mega_streaming_from, nova_broadcast,
  vix_streaming_after,
}
import ./office { spanish_streaming, streaming_since_march, with_office }
import ./replies { changed_in, conflicts_in, range_at, refusal, standing, widest_period }

with scenarios

test "a reservation that waits out a holdback is listed as that, and can't be confirmed" {
  with_office(office => {
    nova = office.sell(nova_broadcast())
    vix = office.reserve(vix_streaming_after(nova))
    expect conflicts_in(office.show(vix)) == ["Nova confirmed waited_out"]
    expect conflicts_in(office.show(nova)) == ["Vix reserved waited_out"]
    expect refusal(office.confirm(vix)) == "409 conflict"
    expect standing(office.show(vix)) == "reserved 1"
  })
}

test "a manager secures a deal that waits out a holdback, and it's then out of its agent's hands" {
  with_office(office => {
    nova = office.sell(nova_broadcast())
    vix = office.reserve(vix_streaming_after(nova))
    path = office.path(vix)
    expect office.ayla.post("{path}/secure", `{"revision":1}`).status() == 403
    expect refusal(office.secure(vix, 2)) == "409 stale_revision"
    for _ in 0..2 {
      reply = office.secure(vix)
      expect reply.status() == 200 and standing(reply) == "secured 1"
      expect widest_period(reply) == "2026-09-08 to 2027-12-06"
    }

    expect refusal(office.confirm(vix)) == "409 conflict"
    expect standing(office.confirm(nova)) == "confirmed 1"
    expect standing(office.secure(nova)) == "confirmed 1"
    expect refusal(office.ayla.put(path, amendment(1, vix_streaming_after(nova, 92))))
      == "403 not_allowed"
    expect refusal(office.ayla.delete(path)) == "403 not_allowed"
    crash_and_restart()
    expect standing(office.show(vix)) == "secured 1"
    expect office.cancel_as_sold(vix).status() == 204
  })
}

test "securing confirms a deal that's clear of the holdback, or that it doesn't bind" {
  with_office(office => {
    nova = office.sell(nova_broadcast())
    (terms, expected) = each(
      (vix_streaming_after(nova, 180), "secured 1"),
      (vix_streaming_after(nova, 181), "confirmed 1"),
      (Terms { ..vix_streaming_after(nova), buyer: "Nova" }, "confirmed 1"),
    )

    expect standing(office.secure(office.reserve(terms))) == expected
  })
}

test "only a delay past the holdback's own airing waits it out" {
  with_office(office => {
    nova = office.sell(nova_broadcast())
    own = holdback_of(:broadcast, Point { event: :end })
    (terms, reason) = each(
      (vix_streaming_after(nova, 90), "their_holdback"),
      (Terms { ..vix_streaming_after(nova), start: after(nova, :premiere, 191) }, "their_holdback"),
      (Terms { ..vix_streaming_after(nova), holdbacks: [own] }, "own_holdback"),
    )

    vix = office.reserve(terms)
    expect refusal(office.secure(vix)) == "409 conflict"
    expect conflicts_in(office.show(vix)) == ["Nova confirmed {reason}"]
  })
}

test "a longer chain doesn't wait a holdback out" {
  with_office(office => {
    nova = office.sell(nova_broadcast())
    chile = office.sell(broadcast("CL", after(nova, :finale, 0)))
    vix = office.reserve(vix_streaming_after(chile))
    expect refusal(office.secure(vix)) == "409 conflict"
    expect conflicts_in(office.show(vix)) == ["Nova confirmed their_holdback"]
  })
}

test "each holdback is judged separately" {
  with_office(office => {
    nova = office.sell(nova_broadcast())
    var twice = nova_broadcast()
    twice.holdbacks.push(holdback_of(:streaming, Point { event: :start, days: 200 }))
    expect office.amend_as_sold(nova, 1, twice).text_at("widest_holdbacks.1.until") == "2026-09-17"
    vix = office.reserve(vix_streaming_after(nova))
    expect refusal(office.secure(vix)) == "409 conflict"
    expect conflicts_in(office.show(vix)) == ["Nova confirmed their_holdback"]

    expect office.record(nova, "premiere", "2026-03-11").status() == 200
    reply = office.secure(vix)
    expect standing(reply) == "secured 1" and reply.text_at("dates.start.earliest") == "2026-09-18"
  })
}

test "a secured deal counts in the report, and keeps a rival out" {
  with_office(office => {
    vix = office.sell_secured(vix_streaming_after(office.sell(nova_broadcast())))
    report = office.availability("{streaming_since_march}&ignore_reservations=true")
    expect report.text_at("safe.0.from") == "2027-12-07"
    expect report.text_at("obstacles.1.deal") == vix
    expect report.text_at("obstacles.1.status") == "secured"
    expect not report.json_at("obstacles.1").contains("after")

    early = office.reserve(mega_streaming_from(after_vix_streaming - 1))
    for reply in [office.confirm(early), office.secure(early)] {
      expect refusal(reply) == "409 conflict"
    }

    expect standing(office.secure(office.reserve(mega_streaming_from(after_vix_streaming))))
      == "confirmed 1"
  })
}

test "when rival deals are secured and confirmed at the same time, exactly one wins" {
  with_office(office => {
    nova = office.sell(nova_broadcast())
    rivals = List.filled_by(3, i => office.reserve(vix_streaming_after(nova, [91, 92, 181][i])))
    statuses = simulate(only: [], () => tasks.map_index(3, i => {
      if i < 2 { office.secure(rivals[i]).status() } else { office.confirm(rivals[i]).status() }
    }))

    expect statuses.sorted() == [200, 409, 409]
  })
}

test "a secured deal is confirmed by the finale, and secured again if that's withdrawn" {
  with_office(office => {
    nova = office.sell(nova_broadcast())
    vix = office.sell_secured(vix_streaming_after(nova))
    expect changed_in(office.record(nova, "premiere", "2026-03-10"))
      == ["Nova confirmed 1", "Vix secured 1"]
    expect range_at(office.show(vix), "start") == "2026-09-17 to 2026-11-16"

    finale = office.record(nova, "finale", "2026-07-15")
    expect changed_in(finale) == ["Nova confirmed 1", "Vix confirmed 1"]
    expect range_at(office.show(vix), "start") == "2026-10-14 to 2026-10-14"
    expect changed_in(office.withdraw(nova, "finale")) == ["Nova confirmed 1", "Vix secured 1"]
  })
}

test "an airing reports a deal whose status changed, even if its dates didn't" {
  with_office(office => {
    // Once Nova has aired its own premiere, Chile's moves its start but not its finale. Its
    // holdback begins 245 days after that start, and ends 250 days after the premiere at the
    // latest.
    chile = office.sell(Terms { ..broadcast("CL", on(first_of_march)), buyer: "Mega" })
    var terms = Terms { ..nova_broadcast(), start: after(chile, :premiere, 0) }
    terms.holdbacks[0].from.days = 245
    nova = office.sell(terms)
    expect office.record(nova, "premiere", "2026-03-01").status() == 200
    vix = office.sell_secured(vix_streaming_after(nova))
    dates = office.show(vix).json_at("dates")
    expect changed_in(office.record(chile, "premiere", "2026-03-07"))
      == ["Mega confirmed 1", "Nova confirmed 1", "Vix confirmed 1"]
    expect changed_in(office.withdraw(chile, "premiere"))
      == ["Mega confirmed 1", "Nova confirmed 1", "Vix secured 1"]
    expect office.show(vix).json_at("dates") == dates
  })
}

test "a deal can wait out a secured deal's holdback, and each is confirmed by its own trigger" {
  with_office(office => {
    nova = office.sell(nova_broadcast())
    held = holdback_of(:home_video, Point { event: :premiere, days: 60 })
    vix = office.reserve(Terms { ..vix_streaming_after(nova), holdbacks: [held] })
    disco = office.reserve(Terms {
      ..vix_streaming_after(nova),
      buyer: "Disco",
      rights: held.rights,
      start: after(vix, :premiere, 61),
    })

    expect refusal(office.secure(disco)) == "409 trigger_not_sold"
    for id in [vix, disco] { expect standing(office.secure(id)) == "secured 1" }
    expect office.record(nova, "premiere", "2026-03-10").status() == 200
    expect changed_in(office.record(nova, "finale", "2026-07-15"))
      == ["Nova confirmed 1", "Vix confirmed 1", "Disco secured 1"]
    expect changed_in(office.record(vix, "premiere", "2026-10-20"))
      == ["Vix confirmed 1", "Disco confirmed 1"]
    expect range_at(office.show(disco), "start") == "2026-12-20 to 2026-12-20"
  })
}

test "a secured deal takes airings, which can be overdue" {
  with_office(office => {
    vix = office.sell_secured(vix_streaming_after(office.sell(nova_broadcast())))
    expect office.availability(spanish_streaming).json_at("overdue.1")
      == `{"deal":"` + vix + `","airing":"premiere","due":"2027-01-06"}`
    expect changed_in(office.record(vix, "premiere", "2026-12-20")) == ["Vix secured 1"]
  })
}
