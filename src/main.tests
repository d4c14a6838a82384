// These tests run the real server on a simulated network, disk and clock, which starts on
// 2027-03-01.
import server/scenarios { TestClient, anonymous, as_user }

with scenarios

fn with_server(scene: fn()) {
  scenarios.run(main, settings: ["MANAGER_NAME=meral", "MANAGER_PASSWORD=meral password"], scene)
}

fn log_in(name: Str) -> TestClient {
  as_user(name)
    .with_login(anonymous().post("/login", "name={name}&password={name}+password", :form))
}

test "a manager adds a drama, and a stranger can't" {
  with_server(() => {
    meral = log_in("meral")
    expect meral.post("/dramas", `{"title":"Kara Sevda"}`).text_at("title") == "Kara Sevda"
    expect meral.post("/dramas", `{"title":" "}`).status() == 400
    expect anonymous().post("/dramas", `{"title":"Kara Sevda"}`).status() == 401
  })
}
