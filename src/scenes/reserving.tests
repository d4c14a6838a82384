// Reserving a deal, and reading its terms.
import server/scenarios
import ../main { crash_and_restart }
import ../samples { after, amendment, body_of, broadcast, holding_back, on }
import ../terms { Point }
import ./examples { new_year, nova_broadcast }
import ./office { new_drama_path, with_office }
import ./replies { range_at, refusal }

with scenarios

test "a reservation shows its earliest and latest dates, and survives a crash" {
  with_office(office => {
    spain = office.reserve(broadcast("ES", on(new_year)))
    chile = office.reserve(broadcast("CL", after(spain, :finale, 30)))
    crash_and_restart()

    expect range_at(office.show(spain), "finale") == "2027-01-21 to 2027-03-02"
    shown = office.show(chile)
    expect range_at(shown, "start") == "2027-02-20 to 2027-04-01"
    expect range_at(shown, "premiere") == "2027-02-20 to 2027-04-11"
    expect range_at(shown, "finale") == "2027-03-12 to 2027-05-31"
    expect range_at(shown, "end") == "2027-05-30 to 2027-07-09"
    expect shown.json_at("terms") == body_of(broadcast("CL", after(spain, :finale, 30)))
    expect shown.text_at("widest_period.from") == "2027-02-20"
    expect shown.text_at("widest_period.until") == "2027-07-09"
    expect office.list().json_at("deals.1.dates") == shown.json_at("dates")
  })
}

test "a deal can only start after another deal for the same drama" {
  with_office(office => {
    spain = office.reserve(broadcast("ES", on(new_year)))
    other = new_drama_path(office.meral, "Anne")
    chile = body_of(broadcast("CL", after(spain, :finale, 30)))
    expect refusal(office.ayla.post("{other}/deals", chile)) == "422 no_such_trigger"
    expect office.ayla.post("/dramas/unknown/deals", chile).status() == 404
    expect refusal(office.ayla.get("{other}/deals/{spain}")) == "404 no_such_deal"
  })
}

test "a bad code is refused with the name of its field" {
  with_office(office => {
    sent = body_of(broadcast("ES", on(new_year)))
    reply = office.ayla.post(office.deals, sent.replace("ES", "UK"))
    expect reply.status() == 400 and reply.text_at("field") == "rights.territories[0]"
    expect office.ayla.post(office.deals, sent.replace(`"ES"`, "")).text_at("field") == "rights"
  })
}

test "a reservation takes no revision, and an amendment takes no other name beside its terms" {
  with_office(office => {
    sent = amendment(1, nova_broadcast())
    reserved = office.ayla.post(office.deals, sent)
    expect refusal(reserved) == "400 unknown_name" and reserved.text_at("field") == "revision"

    path = office.path(office.reserve(nova_broadcast()))
    amended = office.ayla.put(path, sent.replace("holdbacks", "holdback"))
    expect refusal(amended) == "400 unknown_name" and amended.text_at("field") == "holdback"
  })
}

test "a holdback from 30 days after the finale until the finale is refused" {
  with_office(office => {
    terms = holding_back(broadcast("ES", on(new_year)), "ES", 0)
    path = office.path(office.reserve(terms))
    var backward = copy terms
    backward.holdbacks[0].from = Point { event: :finale, days: 30 }
    for reply in [
      office.ayla.post(office.deals, body_of(backward)),
      office.ayla.put(path, amendment(1, backward)),
    ] {
      expect reply.status() == 400 and reply.contains("a holdback can't end before it begins")
    }
  })
}
