// The people in a scene, and the requests that they send.
import json
import server/scenarios { Reply, TestClient, anonymous, as_user }
import ../main { with_server }
import ../samples { amendment, body_of }
import ../terms { Terms }
import ./replies { deals_in, rows_in, standing }

pub fn log_in(name: Str) -> TestClient {
  as_user(name)
    .with_login(anonymous().post("/login", "name={name}&password={name}+password", :form))
}

pub fn try_login(name: Str, password: Str) -> Reply {
  anonymous().post("/login", json.object().put("name", name).put("password", password).finish())
}

pub fn add_colleague(manager: TestClient, name: Str, job: Str) -> Reply {
  colleague = json.object().put("name", name).put("password", "{name} password").put("job", job)
  manager.post("/staff", colleague.finish())
}

pub fn hire(manager: TestClient, name: Str, job: Str) -> TestClient {
  expect add_colleague(manager, name, job).status() == 201
  log_in(name)
}

pub fn staff_id(caller: TestClient, name: Str) -> Text {
  staff = caller.get("/staff")
  at = rows_in(staff, "staff", ["name"]).find(name) else panic("nobody has that name")
  staff.text_at("staff.{at}.id")
}

pub fn disable(manager: TestClient, name: Str) -> Reply {
  manager.delete("/staff/{staff_id(manager, name)}")
}

pub fn add_drama(manager: TestClient, title: Str) -> Reply {
  manager.post("/dramas", json.object().put("title", title).finish())
}

// Adds a drama, and returns its path.
pub fn new_drama_path(manager: TestClient, title: Str) -> Text {
  "/dramas/{add_drama(manager, title).text_at("id")}"
}

pub fn catalog(caller: TestClient) -> List<Text> {
  rows_in(caller.get("/dramas"), "dramas", ["title"])
}

// A manager, two agents, and the paths of one drama and its deals. In the methods, the agent Ayla
// reserves, the agent Baran reads, and the manager Meral makes every other change.
pub data Office { meral: TestClient, ayla: TestClient, baran: TestClient, drama: Text, deals: Text }

pub fn with_office(scene: fn(Office)) {
  with_server(() => {
    meral = log_in("meral")
    drama = new_drama_path(meral, "Ezel")
    (ayla, baran) = (hire(meral, "ayla", "agent"), hire(meral, "baran", "agent"))
    scene(Office { meral, ayla, baran, drama, deals: "{drama}/deals" })
  })
}

pub fn Office.path(self, id: Str) -> Text { "{@deals}/{id}" }

pub fn Office.sold_path(self, id: Str) -> Text { "{@path(id)}?sold=true" }

pub fn Office.airing_path(self, id: Str, airing: Str) -> Text { "{@path(id)}/airings/{airing}" }

pub fn Office.list(self) -> Reply { @baran.get(@deals) }

pub fn Office.show(self, id: Str) -> Reply { @baran.get(@path(id)) }

// Has Ayla reserve a deal, and returns its id.
pub fn Office.reserve(self, terms: Terms) -> Text {
  reply = @ayla.post(@deals, body_of(terms))
  expect reply.status() == 201
  reply.text_at("id")
}

pub fn Office.confirm(self, id: Str, revision: Int = 1) -> Reply {
  @meral.post("{@path(id)}/confirm", json.object().put("revision", revision).finish())
}

pub fn Office.secure(self, id: Str, revision: Int = 1) -> Reply {
  @meral.post("{@path(id)}/secure", json.object().put("revision", revision).finish())
}

pub fn Office.sell(self, terms: Terms) -> Text {
  id = @reserve(terms)
  expect @confirm(id).text_at("status") == "confirmed"
  id
}

pub fn Office.sell_secured(self, terms: Terms) -> Text {
  id = @reserve(terms)
  expect standing(@secure(id)) == "secured 1"
  id
}

pub fn Office.amend_as_sold(self, id: Str, revision: Int, terms: Terms) -> Reply {
  @meral.put(@sold_path(id), amendment(revision, terms))
}

pub fn Office.cancel_as_sold(self, id: Str) -> Reply { @meral.delete(@sold_path(id)) }

pub fn Office.record(self, id: Str, airing: Str, date: Str) -> Reply {
  @meral.put(@airing_path(id, airing), json.object().put("date", date).finish())
}

pub fn Office.force(self, id: Str, airing: Str, date: Str) -> Reply {
  @meral.put(@airing_path(id, airing), json.object().put("date", date).put("force", true).finish())
}

pub fn Office.withdraw(self, id: Str, airing: Str) -> Reply {
  @meral.delete(@airing_path(id, airing))
}

// This pushes the holdback of `nova_broadcast` a month further.
pub fn Office.force_late_premiere(self, id: Str) {
  reply = @force(id, "premiere", "2026-05-01")
  expect reply.text_at("changed.0.widest_holdbacks.0.until") == "2027-01-06"
}

pub const spanish_streaming = "territory=ES&language=es&medium=streaming"

pub const streaming_since_march = "{spanish_streaming}&from=2026-03-01"

pub fn Office.availability(self, query: Str) -> Reply {
  @baran.get("{@drama}/availability?{query}")
}

pub fn Office.first_safe_to_stream(self, territory: Str) -> Text {
  @availability("territory={territory}&language=es&medium=streaming&from=2026-03-01")
    .text_at("safe.0.from")
}

pub fn clear_as(caller: TestClient, drama: Str, before: Str) -> Reply {
  caller.post("{drama}/reservations/clear", json.object().put("before", before).finish())
}

// Has the manager clear the drama, and returns the ids in `canceled`. Those have to be just the
// deals that have left the list, as it showed them, and the rest have to be as they were.
pub fn Office.clear(self, before: Str) -> List<Text> {
  was = deals_in(@list(), "deals")
  reply = clear_as(@meral, @drama, before)
  expect reply.status() == 200
  (canceled, left) = (deals_in(reply, "canceled"), deals_in(@list(), "deals"))
  expect canceled.entry_list() == was.filter((id, _) => not left.has(id)).entry_list()
  expect left.entry_list() == was.filter((id, _) => not canceled.has(id)).entry_list()
  canceled.keys()
}
