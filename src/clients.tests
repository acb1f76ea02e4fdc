// The requests that many scenes begin with.
import json
import server/scenarios { Reply, TestClient, anonymous, as_user }
import ./edits { Change, Edit }
import ./samples

pub fn sign_up(name: Str) -> TestClient {
  as_user(name).with_login(anonymous().post("/join", "name={name}&password={name}+password", :form))
}

pub fn log_in(name: Str) -> TestClient {
  as_user(name)
    .with_login(anonymous().post("/login", "name={name}&password={name}+password", :form))
}

pub fn send(client: TestClient, plan: Str, id: Str, base: Size, proposals: [Edit]) -> Reply {
  client.post("{plan}/changes", json.encode(Change { id, base, edits: copy proposals }))
}

pub fn choose(client: TestClient, plan: Str, base: Size, ids: [Int]) -> Reply {
  client.post("{plan}/changes", json.encode(Change { id: "at {base}", base, accept: copy ids }))
}

// Makes a plan whose revision 1 is the sample theater, and returns its path.
pub fn new_theater(owner: TestClient) -> Text {
  title = json.object().put("title", "{owner.name}'s den").finish()
  plan = "/plans/{owner.post("/plans", title).text_at("id")}"
  first = send(owner, plan, "{owner.name}'s first", 0, samples.theater_edits())
  expect first.int_at("revision") == 1
  plan
}

// Returns the path that removes them again.
pub fn let_in(owner: TestClient, plan: Str, name: Str) -> Text {
  added = owner.post("{plan}/installers", json.object().put("name", name).finish())
  "{plan}/installers/{added.text_at("id")}"
}
