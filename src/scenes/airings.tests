// Recording airings, and the disputes that a forced one can cause.
import tasks
import server/scenarios { wait }
import ../samples { after, broadcast, on }
import ./examples {
  after_the_holdback, after_vix_streaming, mega_streaming_from, new_year, nova_broadcast,
  streaming_for, vix_streaming_after,
}
import ./office { with_office }
import ./replies { range_at, refusal, standing, widest_period }

with scenarios

test "recording an airing reports each deal that it narrowed" {
  with_office(office => {
    spain = office.sell(broadcast("ES", on(new_year)))
    _ = office.sell(broadcast("MX", on(new_year)))
    chile = office.reserve(broadcast("CL", after(spain, :finale, 30)))
    path = office.airing_path(spain, "premiere")
    expect office.ayla.put(path, `{"date":"2027-01-05"}`).status() == 403
    expect office.record(spain, "pilot", "2027-01-05").status() == 404
    expect refusal(office.record(spain, "premiere", "2027-01-12")) == "409 outside_range"

    reply = office.record(spain, "premiere", "2027-01-05")
    expect reply.int_at("changed.size") == 2 and reply.text_at("changed.1.id") == chile
    expect reply.json_at("changed.0.dates.premiere")
      == `{"earliest":"2027-01-05","latest":"2027-01-05","aired":true,"in_breach":false}`
    expect range_at(office.show(chile), "start") == "2027-02-24 to 2027-03-26"
  })
}

test "an airing can't be recorded until its day has begun somewhere" {
  with_office(office => {
    id = office.sell(broadcast("NZ", on(new_year + 55)))
    expect refusal(office.record(id, "premiere", "2027-03-02")) == "422 not_yet_aired"
    expect refusal(office.record(id, "premiere", "0227-03-02")) == "422 outside_calendar"
    wait(1h)  // It's now just after 10:00 UTC, which is midnight in Kiribati.
    expect office.record(id, "premiere", "2027-03-02").status() == 200
  })
}

test "a premiere is marked once its trigger shows that it came too early" {
  with_office(office => {
    spain = office.sell(broadcast("ES", on(new_year)))
    chile = office.sell(broadcast("CL", after(spain, :premiere, 0)))
    early = office.record(chile, "premiere", "2027-01-04")
    expect early.json_at("changed.0.dates.premiere.in_breach") == "false"
    trigger = office.record(spain, "premiere", "2027-01-05")
    expect trigger.json_at("changed.1.dates.premiere.in_breach") == "true"
  })
}

test "a forced airing reports the deal that it put in dispute, and can be withdrawn" {
  with_office(office => {
    spain = office.sell(broadcast("ES", on(new_year)))
    chile = office.sell(broadcast("CL", after(spain, :premiere, 0)))
    next = office.sell(broadcast("CL", on(new_year + 110)))
    reply = office.force(spain, "premiere", "2027-01-12")
    expect reply.json_at("changed.0.dates.premiere.in_breach") == "true"
    expect reply.text_at("changed.1.status") == "disputed"
    expect office.show(next).text_at("conflicts.0.deal") == chile

    expect office.ayla.delete(office.airing_path(spain, "premiere")).status() == 403
    expect office.withdraw(spain, "premiere").int_at("changed.size") == 2
    expect office.confirm(chile).text_at("status") == "confirmed"
  })
}

test "an airing that pushes a holdback onto its own buyer's deal disputes nothing" {
  with_office(office => {
    (nova, own) =
      (office.sell(nova_broadcast()), office.sell(streaming_for("Nova", after_the_holdback)))
    office.force_late_premiere(nova)
    for id in [nova, own] { expect standing(office.show(id)) == "confirmed 1" }
  })
}

test "a dispute stays when its deals come to have one buyer, until a manager confirms it again" {
  with_office(office => {
    (nova, vix) =
      (office.sell(nova_broadcast()), office.sell(streaming_for("Vix", after_the_holdback)))
    office.force_late_premiere(nova)
    expect standing(office.show(nova)) == "disputed 1"
    expect standing(office.amend_as_sold(vix, 1, streaming_for("Nova", after_the_holdback)))
      == "confirmed 2"
    expect standing(office.show(nova)) == "disputed 1"
    expect standing(office.confirm(nova)) == "confirmed 1"
  })
}

test "a secured deal that's pushed onto a rival is disputed until it's secured again" {
  with_office(office => {
    nova = office.sell(nova_broadcast())
    vix = office.sell_secured(vix_streaming_after(nova))
    mega = office.sell(mega_streaming_from(after_vix_streaming))
    office.force_late_premiere(nova)
    expect widest_period(office.show(vix)) == "2026-11-08 to 2028-01-06"
    expect standing(office.show(vix)) == "disputed 1"
    for id in [nova, mega] { expect standing(office.show(id)) == "confirmed 1" }
    expect refusal(office.secure(vix)) == "409 conflict"

    expect office.cancel_as_sold(mega).status() == 204
    expect standing(office.show(vix)) == "disputed 1"
    expect refusal(office.confirm(vix)) == "409 conflict"
    expect standing(office.secure(vix)) == "secured 1"
  })
}

test "a late airing disputes nothing if the only overlap is waited out" {
  with_office(office => {
    nova = office.sell(nova_broadcast())
    vix = office.sell_secured(vix_streaming_after(nova))
    office.force_late_premiere(nova)
    expect standing(office.show(nova)) == "confirmed 1"
      and standing(office.show(vix)) == "secured 1"
  })
}

test "an airing that's recorded as a rival is confirmed never leaves both confirmed" {
  with_office(office => {
    spain = office.sell(broadcast("ES", on(new_year)))
    chile = office.sell(broadcast("CL", after(spain, :premiere, 0)))
    rival = office.reserve(broadcast("CL", on(new_year + 110)))
    _ = simulate(only: [], () => tasks.map_index(2, i => match i {
      0 => office.force(spain, "premiere", "2027-01-12")
      else => office.confirm(rival)
    }))

    statuses = "{office.show(chile).text_at("status")} {office.show(rival).text_at("status")}"
    expect statuses is "confirmed reserved" | "disputed confirmed"
  })
}

test "correcting an airing takes force, and withdrawing one that isn't recorded changes nothing" {
  with_office(office => {
    nova = office.sell(nova_broadcast())
    expect office.record(nova, "premiere", "2026-03-10").status() == 200
    expect refusal(office.record(nova, "premiere", "2026-03-11")) == "409 outside_range"
    expect office.force(nova, "premiere", "2026-03-11").status() == 200
    shown = office.show(nova)
    expect shown.json_at("dates.premiere.in_breach") == "false"
    expect range_at(shown, "finale") == "2026-06-19 to 2026-08-18"

    withdrawn = office.withdraw(nova, "finale")
    expect withdrawn.status() == 200 and withdrawn.json_at("changed") == "[]"
  })
}
