// The server that scenes run on a simulated network, disk and clock, and the requests and plans
// that many of them begin with.
import json
import server/scenarios { Reply, TestClient, anonymous, as_user }
import ./activity { Activity }
import ./edits { Change, Edit }
import ./main
import ./samples { add_device, connect, formats, ports }
import ./wiring { Device }

pub fn with_server(scene: fn()) { scenarios.run(main.main, scene) }

pub fn sign_up(name: Str) -> TestClient {
  as_user(name).with_login(anonymous().post("/join", "name={name}&password={name}+password", :form))
}

pub fn log_in(name: Str) -> TestClient {
  as_user(name)
    .with_login(anonymous().post("/login", "name={name}&password={name}+password", :form))
}

pub fn send(client: TestClient, plan: Str, id: Str, base: Size, proposals: [Edit]) -> Reply {
  client.post("{plan}/changes", json.encode(Change { id, base, edits: copy proposals }))
}

pub fn choose(client: TestClient, plan: Str, base: Size, ids: [Int]) -> Reply {
  client.post("{plan}/changes", json.encode(Change { id: "at {base}", base, accept: copy ids }))
}

pub fn together(client: TestClient, plan: Str, names: [Text]) -> Reply {
  client.post("{plan}/together", json.object().put("activities", copy names).finish())
}

// Makes a plan whose revision 1 is the sample theater, and returns its path.
pub fn new_theater(owner: TestClient) -> Text {
  title = json.object().put("title", "{owner.name}'s den").finish()
  plan = "/plans/{owner.post("/plans", title).text_at("id")}"
  first = send(owner, plan, "{owner.name}'s first", 0, samples.theater_edits())
  expect first.int_at("revision") == 1
  plan
}

// Returns the path that removes them again.
pub fn let_in(owner: TestClient, plan: Str, name: Str) -> Text {
  added = owner.post("{plan}/installers", json.object().put("name", name).finish())
  "{plan}/installers/{added.text_at("id")}"
}

// Ann owns a plan that Bob installs, whose revision 1 is made by these edits.
pub fn with_house(first: [Edit], scene: fn(TestClient, TestClient, Str)) {
  with_server(() => {
    (ann, bob) = (sign_up("ann"), sign_up("bob"))
    plan = "/plans/{ann.post("/plans", `{"title":"House"}`).text_at("id")}"
    _ = let_in(ann, plan, "bob")
    expect send(ann, plan, "rooms", 0, first).int_at("revision") == 1
    scene(ann, bob, plan)
  })
}

pub fn with_three_rooms(scene: fn(TestClient, TestClient, Str)) {
  with_house(samples.three_rooms_edits(), scene)
}

pub fn old_avr() -> Device {
  Device {
    inputs: ports("phono:rca cd:rca"),
    outputs: ports("fl:spk fr:spk"),
    passes: formats("stereo"),
  }
}

// A deck and a player feed two speakers through `old_avr()`.
pub fn with_stereo(scene: fn(TestClient, TestClient, Str)) {
  source = Device { outputs: ports("out:rca"), sends: formats("stereo") }
  speaker = Device { inputs: ports("in:spk"), accepts: formats("stereo") }
  signals = ["left", "right"].map(name => samples.signal("deck", name, "stereo"))
  stereo = ["deck", "player"].map(name => add_device(name, source))
    + ["left", "right"].map(name => add_device(name, speaker))
    + [
      add_device("avr", old_avr()),
      connect("c1", "deck.out", "avr.phono", "stereo"),
      connect("c2", "player.out", "avr.cd", "stereo"),
      connect("c3", "avr.fl", "left.in", "stereo"),
      connect("c4", "avr.fr", "right.in", "stereo"),
      samples.save_activity("records", Activity { signals }),
    ]

  with_house(stereo, scene)
}

pub const simply_applied = `{"result":"applied","moved":{},"unplugged":[]}`

// The plan that's shown has just one alternative, which is `was`.
pub fn expect_displaced(shown: Reply, id: Int, was: Edit) {
  expect shown.int_at("alternatives.size") == 1 and shown.int_at("alternatives.0.id") == id
  expect shown.json_at("alternatives.0.proposal") == json.encode(was)
  expect shown.json_at("alternatives.0.reason") == `{"kind":"displaced"}`
}
