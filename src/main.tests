// These tests run the real server on a simulated network, disk and clock, which starts on
// 2027-03-01.
import json
import server/scenarios { Reply, TestClient, anonymous, as_user }

with scenarios

fn with_server(scene: fn()) {
  scenarios.run(main, settings: ["MANAGER_NAME=meral", "MANAGER_PASSWORD=meral password"], scene)
}

fn log_in(name: Str) -> TestClient {
  as_user(name)
    .with_login(anonymous().post("/login", "name={name}&password={name}+password", :form))
}

test "a manager adds a drama, and a stranger can't" {
  with_server(() => {
    meral = log_in("meral")
    expect meral.post("/dramas", `{"title":"Kara Sevda"}`).text_at("title") == "Kara Sevda"
    expect meral.post("/dramas", `{"title":" "}`).status() == 400
    expect anonymous().post("/dramas", `{"title":"Kara Sevda"}`).status() == 401
  })
}

fn add_colleague(manager: TestClient, name: Str, job: Str) -> Reply {
  colleague = json.object().put("name", name).put("password", "{name} password").put("job", job)
  manager.post("/staff", colleague.finish())
}

fn hire(manager: TestClient, name: Str, job: Str) -> TestClient {
  expect add_colleague(manager, name, job).status() == 201
  log_in(name)
}

test "agents see the catalog, and only managers add dramas or colleagues" {
  with_server(() => {
    mert = hire(log_in("meral"), "mert", "manager")
    ayla = hire(mert, "ayla", "agent")
    for title in [`{"title":"Ezel"}`, `{"title":"Anne"}`] {
      expect ayla.post("/dramas", title).status() == 403
      expect mert.post("/dramas", title).status() == 201
    }

    first = ayla.get("/dramas?limit=1")
    second = ayla.get("/dramas?from={first.text_at("next")}")
    expect first.text_at("dramas.0.title") == "Ezel" and second.text_at("dramas.0.title") == "Anne"
    expect anonymous().get("/dramas").status() == 401
    expect add_colleague(ayla, "baran", "manager").status() == 403
    expect add_colleague(mert, "ayla", "agent").status() == 409
    expect ayla.get("/staff").text_at("staff.2.job") == "agent"
  })
}

test "a colleague who is disabled loses access at once" {
  with_server(() => {
    meral = log_in("meral")
    mert = hire(meral, "mert", "manager")
    staff = meral.get("/staff")
    expect mert.delete("/staff/{staff.text_at("staff.0.id")}").status() == 403
    expect meral.delete("/staff/{staff.text_at("staff.1.id")}").status() == 204
    expect mert.get("/dramas").status() == 401
  })
}

test "a new password replaces the one that the manager chose" {
  with_server(() => {
    ayla = hire(log_in("meral"), "ayla", "agent")
    change = `{"password":"ayla password","new_password":"only ayla knows"}`
    expect ayla.post("/password", change).status() == 200
    expect anonymous().post("/login", "name=ayla&password=ayla+password", :form).status() == 401
    expect anonymous().post("/login", "name=ayla&password=only+ayla+knows", :form).status() == 200
  })
}
