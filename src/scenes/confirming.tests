// Confirming a deal, and what keeps one out.
import tasks
import server/scenarios
import ../samples { broadcast, holding_back, on, short_streaming }
import ../terms { Name }
import ./examples { new_year, nova_broadcast, streaming_for }
import ./office { with_office }
import ./replies { refusal }

with scenarios

test "a deal that can't be confirmed shows what's in its way" {
  with_office(office => {
    nova = office.sell(holding_back(broadcast("ES", on(new_year)), "ES", 90))
    vix = office.reserve(short_streaming("ES", on(new_year + 150)))
    expect refusal(office.confirm(vix)) == "409 conflict"
    expect office.show(vix).json_at("conflicts")
      == `[{"deal":"` + nova + `","buyer":"Nova","status":"confirmed","reason":"their_holdback"}]`

    shown = office.show(nova)
    expect shown.text_at("conflicts.0.reason") == "own_holdback"
    expect shown.json_at("widest_holdbacks") == `[{"from":"2027-01-01","until":"2027-05-31"}]`
  })
}

test "an agent can't confirm a deal" {
  with_office(office => {
    id = office.reserve(broadcast("ES", on(new_year)))
    expect office.ayla.post("{office.path(id)}/confirm", `{"revision":1}`).status() == 403
  })
}

test "when rival deals are confirmed at the same time, exactly one wins" {
  with_office(office => {
    rivals = List.filled_by(3, i => office.reserve(broadcast("ES", on(new_year + i))))
    statuses = simulate(only: [], () => tasks.map_index(3, i => office.confirm(rivals[i]).status()))
    expect statuses.sorted() == [200, 409, 409]
  })
}

test "a holdback binds every buyer but its own, and still counts in the report" {
  with_office(office => {
    nova = office.sell(nova_broadcast())
    for buyer in ["Vix", "nova", "Nova "] {
      rival = office.reserve(streaming_for(Name(buyer)))
      expect refusal(office.confirm(rival)) == "409 conflict"
      expect office.show(rival).json_at("conflicts")
        == `[{"deal":"` + nova + `","buyer":"Nova","status":"confirmed","reason":"their_holdback"}]`
      expect office.ayla.delete(office.path(rival)).status() == 204
    }

    own = office.reserve(streaming_for("Nova"))
    for id in [own, nova] { expect office.show(id).json_at("conflicts") == "[]" }
    expect office.confirm(own).status() == 200
    expect office.first_safe_to_stream("ES") == "2026-12-07"
  })
}

test "a buyer can't have the same exclusive period twice" {
  with_office(office => {
    _ = office.sell(nova_broadcast())
    again = office.reserve(nova_broadcast())
    expect refusal(office.confirm(again)) == "409 conflict"
    expect office.show(again).text_at("conflicts.0.reason") == "exclusive"
  })
}
