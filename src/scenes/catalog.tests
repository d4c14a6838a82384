// Adding and listing dramas.
import tasks
import server/scenarios { Reply, anonymous }
import ../main { crash_and_restart, with_earlier_data, with_server }
import ../samples { body_of }
import ./examples { nova_broadcast }
import ./office { add_drama, catalog, hire, log_in }

with scenarios

test "a manager adds a drama, and a stranger can't" {
  with_server(() => {
    meral = log_in("meral")
    expect add_drama(meral, "Kara Sevda").text_at("title") == "Kara Sevda"
    expect add_drama(meral, " ").status() == 400
    expect add_drama(anonymous(), "Kara Sevda").status() == 401
  })
}

fn is_taken_by(reply: Reply, id: Str) -> Bool {
  reply.status() == 409
    and reply.text_at("error") == "title_taken"
    and reply.text_at("message").contains(id)
}

test "a title that the catalog has is refused, however its capitals and accents were typed" {
  with_server(() => {
    meral = log_in("meral")
    titles: List<Text> = ["Kara Sevda", "Kara Sevda (2027)", "Diriliş", "Çalıkuşu", "Dirilis"]
    ids = titles.map(title => add_drama(meral, title).text_at("id"))
    for _ in 0..2 {
      for (title, same_as) in [
        ("Kara Sevda", 0),
        ("KARA SEVDA", 0),
        (" kara sevda ", 0),
        ("DİRİLİŞ", 2),
        ("DIRILIŞ", 2),
        ("ÇALIKUŞU", 3),
        ("C\u{327}alıkuşu", 3),
      ] {
        expect is_taken_by(add_drama(meral, title), ids[same_as])
      }

      crash_and_restart()
    }

    expect catalog(meral) == titles
    expect add_drama(hire(meral, "ayla", "agent"), "Kara Sevda").status() == 403
  })
}

test "of ten requests to add one title at once, one succeeds, and can be repeated" {
  with_server(() => {
    meral = log_in("meral")
    senders = List.filled_by(10, i => meral.with_header("idempotency-key", "ezel-{i}"))
    replies = simulate(only: [], () => tasks.map_index(10, i => add_drama(senders[i], "Ezel")))
    expect catalog(meral) == ["Ezel"]
    winner = replies.find_where(reply => reply.status() == 201) else panic("none was added")
    expect replies.count(reply => is_taken_by(reply, replies[winner].text_at("id"))) == 9

    again = add_drama(senders[winner], "Ezel")
    expect again.status() == 201 and again.body == replies[winner].body
  })
}

test "a title that an earlier release saved twice keeps both dramas, and gets no third" {
  with_earlier_data(() => {
    meral = log_in("meral")
    for id in ["first", "second"] {
      expect meral.post("/dramas/{id}/deals", body_of(nova_broadcast())).status() == 201
    }

    expect is_taken_by(add_drama(meral, "Kara Sevda"), "first")
    expect catalog(meral) == ["Kara Sevda", "Kara Sevda"]
  })
}

test "a title's ß is the same as ss" {
  with_server(() => {
    meral = log_in("meral")
    added = add_drama(meral, "Straße")
    expect added.status() == 201 and is_taken_by(add_drama(meral, "STRASSE"), added.text_at("id"))
  })
}

test "a page of the catalog has 1 to 200 dramas, and a false `from` gets the first" {
  with_server(() => {
    meral = log_in("meral")
    for title in ["Ezel", "Anne"] { expect add_drama(meral, title).status() == 201 }
    first = meral.get("/dramas?limit=1")
    expect first.status() == 200 and meral.get("/dramas?limit=1&from=nonsense").body == first.body
    for (limit, status) in [(0, 400), (200, 200), (201, 400)] {
      expect meral.get("/dramas?limit={limit}").status() == status
    }
  })
}
