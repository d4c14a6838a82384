// Logging in, adding and disabling staff, and head managers.
import server/scenarios { anonymous, checkpoint, start }
import ../main { start_as, with_earlier_data, with_server }
import ./examples { nova_broadcast }
import ./office {
  add_colleague, add_drama, catalog, disable, hire, log_in, staff_id, try_login, with_office,
}
import ./replies { refusal, standing }

with scenarios

test "agents see the catalog, and only managers add dramas or colleagues" {
  with_server(() => {
    mert = hire(log_in("meral"), "mert", "manager")
    ayla = hire(mert, "ayla", "agent")
    for title in ["Ezel", "Anne"] {
      expect add_drama(ayla, title).status() == 403
      expect add_drama(mert, title).status() == 201
    }

    first = ayla.get("/dramas?limit=1")
    second = ayla.get("/dramas?from={first.text_at("next")}")
    expect first.text_at("dramas.0.title") == "Ezel" and second.text_at("dramas.0.title") == "Anne"
    expect anonymous().get("/dramas").status() == 401
    expect add_colleague(ayla, "baran", "manager").status() == 403
    expect add_colleague(mert, "ayla", "agent").status() == 409
    expect ayla.get("/staff").text_at("staff.2.job") == "agent"
  })
}

test "a colleague who is disabled loses access at once" {
  with_server(() => {
    meral = log_in("meral")
    mert = hire(meral, "mert", "manager")
    staff = meral.get("/staff")
    expect mert.delete("/staff/{staff.text_at("staff.0.id")}").status() == 403
    expect meral.delete("/staff/{staff.text_at("staff.1.id")}").status() == 204
    expect mert.get("/dramas").status() == 401
  })
}

test "a new password replaces the one that the manager chose" {
  with_server(() => {
    ayla = hire(log_in("meral"), "ayla", "agent")
    change = `{"password":"ayla password","new_password":"only ayla knows"}`
    expect ayla.post("/password", change).status() == 200
    expect anonymous().post("/login", "name=ayla&password=ayla+password", :form).status() == 401
    expect anonymous().post("/login", "name=ayla&password=only+ayla+knows", :form).status() == 200
  })
}

test "adding a colleague can't be repeated, even with its idempotency key" {
  with_server(() => {
    meral = log_in("meral").with_header("idempotency-key", "ayla")
    expect add_colleague(meral, "ayla", "agent").status() == 201
    expect refusal(add_colleague(meral, "ayla", "agent")) == "409 already_done"
  })
}

test "a 21st login ends the session that was least recently used" {
  with_server(() => {
    expect add_colleague(log_in("meral"), "ayla", "agent").status() == 201
    var sessions = List.filled_by(20, _ => log_in("ayla"))
    expect sessions[0].get("/staff").status() == 200
    sessions.push(log_in("ayla"))
    for at, session in sessions {
      expect session.get("/staff").status() == if at == 1 { 401 } else { 200 }
    }
  })
}

test "a disabled agent's reservation stays theirs, and can be confirmed" {
  with_office(office => {
    nova = office.reserve(nova_broadcast())
    expect disable(office.meral, "ayla").status() == 204
    shown = office.show(nova)
    expect standing(shown) == "reserved 1"
    expect shown.text_at("agent") == staff_id(office.meral, "ayla")
    expect standing(office.confirm(nova)) == "confirmed 1"
  })
}

test "a stolen head manager's account is shut out by starting with a new name" {
  with_office(office => {
    nova = office.reserve(nova_broadcast())
    listed = office.list().body
    start(["MANAGER_PASSWORD=another password"])
    expect try_login("meral", "meral password").status() == 200
    expect try_login("meral", "another password").status() == 401

    start_as("defne")
    defne = log_in("defne")
    expect refusal(disable(office.meral, "defne")) == "403 outranked"
    expect disable(defne, "meral").status() == 204
    for is_restarted in [false, true] {
      if is_restarted { start_as("meral") }
      expect office.meral.get("/dramas").status() == 401
      expect refusal(try_login("meral", "meral password")) == "403 shut_out"
    }

    expect catalog(defne) == ["Ezel"] and defne.get(office.deals).body == listed
    expect standing(defne.post("{office.path(nova)}/confirm", `{"revision":1}`)) == "confirmed 1"
  })
}

test "the newest head manager outranks the rest, and starting as an old name promotes nobody" {
  with_server(() => {
    kerem = hire(log_in("meral"), "kerem", "manager")
    start_as("kerem")
    expect refusal(disable(kerem, "meral")) == "403 outranked"

    for name in ["defne", "selin", "defne"] { start_as(name) }
    expect refusal(disable(log_in("defne"), "selin")) == "403 outranked"
    selin = log_in("selin")
    for name in ["defne", "meral", "kerem"] { expect disable(selin, name).status() == 204 }
    expect disable(selin, "selin").status() == 403
  })
}

test "a third head manager can disable both of two that an earlier release saved" {
  with_earlier_data(() => {
    start_as("selin")
    for name in ["meral", "defne"] {
      expect refusal(disable(log_in(name), "selin")) == "403 outranked"
      expect disable(log_in("selin"), name).status() == 204
    }
  })
}

test "starting as a name that's taken warns the operator, unless it's a working head manager's" {
  with_server(() => {
    _ = hire(log_in("meral"), "kerem", "manager")
    for name in ["defne", "selin"] { start_as(name) }
    expect disable(log_in("selin"), "meral").status() == 204
    for name in ["selin", "defne", "meral", "kerem"] {
      since = checkpoint()
      start_as(name)
      expect since.was_logged("give a new name") == (name is "meral" | "kerem")
    }
  })
}

type Person = meral | defne | selin | kerem | ayla

type StaffStep =
  | start(Person)
  | hire(author: Person, hired: Person, is_manager: Bool)
  | disable(author: Person, target: Person)

type StaffSteps = List<StaffStep> where it.size <= 12

// A model of who may disable whom, which doesn't use the code's numbered roles. `heads` is in the
// order that they were added.
type Roster {
  heads: List<Person> = [:meral],
  managers: List<Person> = [],
  disabled: List<Person> = [],
}

fn Roster.may_disable(self, author: Person, target: Person) -> Bool {
  match (@heads.find(author), @heads.find(target)) {
    (some(later), some(earlier)) => later > earlier
    (some(_), none) => true
    (none, some(_)) => false
    (none, none) => @managers.has(author) and not @managers.has(target)
  }
}

test "whatever came before, a new head manager can disable everyone, and nobody can disable them" (
  steps: StaffSteps,
) {
  with_server(() => {
    var roster = Roster {}, clients = Map.of_pairs([(Person.meral, log_in("meral"))])
    for step in steps {
      match step {
        :start(person) => if clients.has(person) {
          start(["MANAGER_NAME={person.name.upper_ascii()}", "MANAGER_PASSWORD=another password"])
          expect try_login(person.name, "another password").status() == 401
        } else {
          start_as(person.name)
          roster.heads.push(person)
          clients[person] = log_in(person.name)
        }
        :hire(author, hired, is_manager) => {
          is_allowed = roster.heads.has(author) or roster.managers.has(author)
          if not is_allowed or roster.disabled.has(author) or clients.has(hired) { continue }
          job = if is_manager { "manager" } else { "agent" }
          clients[hired] = hire(clients[author], hired.name, job)
          if is_manager { roster.managers.push(hired) }
        }
        :disable(author, target) => {
          if not clients.has(author) or not clients.has(target) { continue }
          if roster.disabled.has(author) { continue }
          is_allowed = roster.may_disable(author, target)
          expect disable(clients[author], target.name).status()
            == if is_allowed { 204 } else { 403 }
          if is_allowed { roster.disabled.push(target) }
        }
      }
    }

    start_as("owner")
    owner = log_in("owner")
    for person, client in clients {
      if roster.disabled.has(person) {
        expect client.get("/staff").status() == 401
      } else {
        expect disable(client, "owner").status() == 403
      }

      expect disable(owner, person.name).status() == 204 and client.get("/staff").status() == 401
    }
  })
}
