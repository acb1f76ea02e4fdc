// These tests run the real server on a simulated network, disk and clock.
import json
import random
import tasks
import server/access_test { Customer }
import server/request_search
import server/scenarios { Reply, TestClient, anonymous, day, kill, start, wait }
import ./activity { Activity, Signal }
import ./clients { choose, let_in, log_in, new_theater, send, sign_up }
import ./edits { Change, Edit, Named }
import ./samples {
  add_device, connect, formats, listed, ports, replace_device, switch, zone, zoned,
}
import ./wiring { Cable, Device, Name }

fn with_server(scenario: fn()) { scenarios.run(main, scenario) }

test "an installer works on a plan from when they're let in until they're removed" with scenarios {
  with_server(() => {
    (ann, bo) = (sign_up("ann"), sign_up("bo"))
    plan = new_theater(ann)
    expect bo.get(plan).status() == 404 and send(bo, plan, "early", 1, []).status() == 404
    expect ann.post("{plan}/installers", `{"name":"cy"}`).text_at("error") == "no_such_member"

    bos_place = let_in(ann, plan, "bo")
    expect "/plans/{bo.get("/plans").text_at("plans.0.id")}" == plan
    expect bo.get(plan).text_at("installers.0.name") == "bo"
    expect bo.delete(plan).status() == 403
    keyed = bo.with_header("idempotency-key", "key")
    expect send(keyed, plan, "ann's first", 1, []).int_at("revision") == 2  // Ann used this id too.

    expect ann.delete(bos_place).status() == 204
    expect bo.get(plan).status() == 404 and bo.get("/plans").int_at("plans.size") == 0
    expect not send(keyed, plan, "ann's first", 1, []).contains("revision")
    expect ann.delete(plan).status() == 204 and ann.get(plan).status() == 404
  })
}

test "the history says who made each change since a revision" with scenarios {
  with_server(() => {
    (ann, bo) = (sign_up("ann"), sign_up("bo"))
    plan = new_theater(ann)
    _ = let_in(ann, plan, "bo")
    sent = send(bo, plan, "monday", 1, [connect("games", "console.out", "amp.in2")])
    history = ann.get("{plan}/changes?after=1")
    expect history.int_at("changes.size") == 1 and history.text_at("changes.0.by.name") == "bo"
    expect history.json_at("changes.0.receipt") == sent.body

    // Bo's work outlasts his account, but his name doesn't.
    expect bo.delete("/me").status() == 204
    expect scenarios.becomes_true(1m, () => ann.get(plan).int_at("installers.size") == 0)
    expect ann.get(plan).contains("games") and not ann.get("{plan}/changes").contains(`"bo"`)
  })
}

test "a change is merged, and its receipt says what became of each edit" with scenarios {
  with_server(() => {
    ann = sign_up("ann")
    plan = new_theater(ann)
    reply = ann.post(
      "{plan}/changes",
      `
        {"id": "monday", "base": 1, "edits": [
          {"op": "disconnect", "name": "long"},
          {"op": "connect", "name": "games", "cable": {"carries": ["vista"],
            "from": {"device": "console", "port": "out"}, "to": {"device": "amp", "port": "in1"}}}]}
        `,
    )
    expect reply.text_at("edits.0.result") == "applied"
    expect reply.json_at("edits.1")
      == `{"result":"held","alternative":1,"reason":{"kind":"port_taken","cables":["short"]}}`

    kill()
    start([])
    shown = ann.get(plan)
    expect shown.int_at("revision") == 2 and shown.text_at("cables.short.to.port") == "in1"
    expect shown.text_at("alternatives.0.proposal.name") == "games"
  })
}

test "a saved activity is traced through the plan as it now is" with scenarios {
  with_server(() => {
    ann = sign_up("ann")
    plan = new_theater(ann)
    expect ann.get("{plan}/activities").json_at("activities.movie.inputs")
      == `{"amp":"in1","tv":"in1"}`

    _ = send(ann, plan, "old cable", 1, [connect("long", "amp.out", "tv.in1", "surround")])
    expect ann.get("{plan}/activities/movie").json_at("trace")
      == `{"status":"blocked","faults":[{"kind":"not_carried","cable":"long","format":"vista"}]}`
    expect ann.get("{plan}/activities/karaoke").status() == 404
  })
}

test "a preview changes nothing, and is the receipt that the change then gets" with scenarios {
  with_server(() => {
    ann = sign_up("ann")
    plan = new_theater(ann)
    shown = ann.get(plan).body
    downgrade = [samples.replace_device("amp", samples.receiver("a", "out:optical"))]
    change = json.encode(Change { id: "downgrade", base: 1, edits: copy downgrade })
    preview = ann.post("{plan}/preview", change)
    expect preview.text_at("edits.0.unplugged.0.name") == "long"
    expect preview.json_at("breaks") == `["movie"]`
    expect preview.json_at("traces.movie.faults")
      == `[{"kind":"no_cable","from":["player","amp"],"to":["tv"]}]`
    expect ann.get(plan).body == shown
    expect ann.post("{plan}/changes", change).body == preview.body
  })
}

test "a change that's sent again a month later gets its first receipt" with scenarios {
  with_server(() => {
    ann = sign_up("ann")
    plan = new_theater(ann)
    rival = [connect("games", "console.out", "amp.in1")]
    first = send(ann, plan, "monday", 1, rival)
    scenarios.move_clock(day * 30)
    later = log_in("ann")
    expect send(later, plan, "monday", 1, rival).body == first.body
    expect send(later, plan, "monday", 1, []).text_at("error") == "id_reused"
    expect later.get(plan).int_at("revision") == 2
  })
}

fn claim_port(client: TestClient, plan: Str, number: Int) -> Reply {
  send(client, plan, "{number}", 1, [connect("cable {number}", "console.out", "amp.in2")])
}

// This runs many times, with other orders of the requests, and a crash, a power loss, a full disk
// or a failed sync at each write in turn.
test "whatever fails, one of three racing cables gets the port, and each other is kept once"
    with scenarios {
  with_server(() => {
    ann = sign_up("ann")
    plan = new_theater(ann)
    replies = simulate(() => tasks.map_index(3, number => claim_port(ann, plan, number)))
    saved = ann.get(plan)
    retries = tasks.map_index(3, number => claim_port(ann, plan, number))
    for number, reply in replies {
      if reply.end is :status(200) {
        expect saved.contains("cable {number}") and retries[number].body == reply.body
      }
    }

    expect retries.count(reply => reply.text_at("edits.0.result") == "applied") == 1
    shown = ann.get(plan)
    expect shown.int_at("revision") == 4 and shown.int_at("alternatives.size") == 2
  })
}

test "someone can own 20 plans, which outlast a crash" with scenarios {
  with_server(() => {
    ann = sign_up("ann")
    for _ in 0..20 { expect ann.post("/plans", `{"title":"Den"}`).status() == 201 }
    kill()
    start([])
    expect ann.post("/plans", `{"title":"Den"}`).text_at("error") == "too_many_plans"
  })
}

test "a plan can have 50 installers" with scenarios {
  with_server(() => {
    ann = sign_up("ann")
    plan = new_theater(ann)
    for number in 1..=51 {
      wait(10m)  // Joining has a rate limit.
      name = json.object().put("name", sign_up("fitter{number}").name).finish()
      expect ann.post("{plan}/installers", name).status() == if number <= 50 { 200 } else { 409 }
    }

    expect ann.get(plan).int_at("installers.size") == 50
  })
}

test "a change with one malformed edit is refused as a whole" with scenarios {
  with_server(() => {
    ann = sign_up("ann")
    plan = new_theater(ann)
    malformed = each(
      `{"op": "disconnect", "name": " "}`,
      `{"op": "save_activity", "name": "silence", "activity": {"signals": []}}`,
      `
        {"op": "save_activity", "name": "in place", "activity": {"signals":
          [{"from": "tv", "to": "tv", "format": "vista", "arrives_as": "surround"}]}}
        `,
      `
        {"op": "connect", "name": "loop", "cable": {"carries": [],
          "from": {"device": "amp", "port": "out"}, "to": {"device": "amp", "port": "in2"}}}
        `,
    )
    start_of_change = `{"id": "monday", "base": 1, "edits": [{"op": "disconnect", "name": "long"}`
    expect ann.post("{plan}/changes", "{start_of_change}, {malformed}]\}").status() == 400
    expect ann.post("{plan}/changes", "{start_of_change}]\}").int_at("revision") == 2
  })
}

test "an activity can have 16 signals, and no more" with scenarios {
  with_server(() => {
    ann = sign_up("ann")
    plan = new_theater(ann)
    count = each(16, 17)
    signals = List.filled(count, `{"from":"player","to":"tv","format":"vista"}`).join(",")
    save = `{"op":"save_activity","name":"party","activity":{"signals":[` + signals + "]}}"
    reply = ann.post("{plan}/changes", `{"id":"party","base":1,"edits":[` + save + "]}")
    if count == 16 {
      expect reply.int_at("traces.party.routes.size") == 16
    } else {
      expect reply.status() == 400 and ann.get(plan).int_at("revision") == 1
    }
  })
}

test "an old session needs the password to delete the account" with scenarios {
  with_server(() => {
    ann = sign_up("ann")
    wait(day)
    expect ann.delete("/me").status() == 403
    expect ann.call("DELETE", "/me", `{"password":"ann password"}`).status() == 204
  })
}

test "a receipt isn't sent again once its plan has gone with its owner's account" with scenarios {
  with_server(() => {
    (ann, bo) = (sign_up("ann"), sign_up("bo"))
    plan = new_theater(ann)
    _ = let_in(ann, plan, "bo")
    keyed = bo.with_header("idempotency-key", "key")
    expect send(keyed, plan, "monday", 1, []).contains("revision")
    expect ann.delete("/me").status() == 204
    expect scenarios.becomes_true(1m, () => bo.get(plan).status() == 404)
    expect not send(keyed, plan, "monday", 1, []).contains("revision")
  })
}

test "a stranger's preview is refused just as it is for a plan that doesn't exist" with scenarios {
  with_server(() => {
    (plan, bo) = (new_theater(sign_up("ann")), sign_up("bo"))
    change = json.encode(Change { id: "ann's first", base: each(0..3) })
    (real, made_up) = (bo.post("{plan}/preview", change), bo.post("/plans/none/preview", change))
    expect real.status() == 404 and real.body == made_up.body
  })
}

// Ann owns a plan that Bob installs. Revision 1 has a player, a TV and a movie, but no cables. In
// revision 2 she adds a switch that passes the picture.
fn with_anns_switch(scene: fn(TestClient, TestClient, Str)) {
  with_server(() => {
    (ann, bob) = (sign_up("ann"), sign_up("bob"))
    plan = "/plans/{ann.post("/plans", `{"title":"Den"}`).text_at("id")}"
    _ = let_in(ann, plan, "bob")
    room = [
      add_device("player", Device { outputs: ports("out"), sends: samples.formats("vista") }),
      add_device("tv", Device { inputs: ports("in"), accepts: samples.formats("vista") }),
      save_movie("tv", "vista"),
    ]

    expect send(ann, plan, "room", 0, room).status() == 200
    expect send(ann, plan, "switch", 1, [add_device("switch", switch("vista"))]).status() == 200
    scene(ann, bob, plan)
  })
}

fn save_movie(to: Str, format: Str) -> Edit {
  samples.save_activity("movie", Activity { signals: [samples.signal("player", to, format)] })
}

fn cable_a() -> Edit { connect("a", "player.out", "switch.in", "vista") }
fn cable_b() -> Edit { connect("b", "switch.out", "tv.in", "vista") }

// Bob hasn't seen Ann's switch, and wires in one that passes nothing.
fn send_other_switch(bob: TestClient, plan: Str) -> Reply {
  send(bob, plan, "other switch", 1, [add_device("switch", switch("")), cable_a(), cable_b()])
}

const simply_applied = `{"result":"applied","moved":{},"unplugged":[]}`
const switch_is_held = `{"kind":"device_held","device":"switch"}`

test "my cables are held with my box, and don't go into another of its name" with scenarios {
  with_anns_switch((ann, bob, plan) => {
    reply = send_other_switch(bob, plan)
    for index, reason in [`{"kind":"changed_since_base"}`, switch_is_held, switch_is_held] {
      expect reply.json_at("edits.{index}")
        == "\{\"result\":\"held\",\"alternative\":{index + 1},\"reason\":{reason}\}"
    }

    expect reply.json_at("fixes") == "[]" and ann.get(plan).json_at("cables") == "\{\}"
  })
}

test "accepted cables stay alternatives if the box that's accepted with them does" with scenarios {
  with_anns_switch((ann, bob, plan) => {
    _ = send_other_switch(bob, plan)
    alternatives = ann.get(plan).json_at("alternatives")
    newer = Device { ..switch("vista"), model: "mark 2" }
    _ = send(ann, plan, "newer", 3, [replace_device("switch", newer)])
    reply = choose(bob, plan, 3, [1, 2, 3])
    expect reply.text_at("accepted.0.reason.kind") == "changed_since_base"
    for index in 1..=2 {
      expect reply.json_at("accepted.{index}.reason") == switch_is_held
    }

    expect ann.get(plan).json_at("alternatives") == alternatives
  })
}

test "cables are laid again once a later edit has put my box in" with scenarios {
  with_anns_switch((_, bob, plan) => {
    reply = send(bob, plan, "twice", 2, [
      add_device("switch", switch("")),
      cable_a(),
      replace_device("switch", switch("")),
      cable_b(),
    ])

    expect reply.text_at("edits.0.reason.kind") == "name_taken"
    expect reply.json_at("edits.1.reason") == switch_is_held
    for index in 2..=3 { expect reply.json_at("edits.{index}") == simply_applied }
  })
}

fn expect_displaced(shown: Reply, id: Int, was: Edit) {
  expect shown.int_at("alternatives.size") == 1 and shown.int_at("alternatives.0.id") == id
  expect shown.json_at("alternatives.0.proposal") == json.encode(was)
  expect shown.json_at("alternatives.0.reason") == `{"kind":"displaced"}`
}

test "a box that an acceptance overwrites or removes is kept, and can be put back" with scenarios {
  with_anns_switch((ann, bob, plan) => {
    _ = send_other_switch(bob, plan)
    bobs = choose(ann, plan, 3, [1, 2, 3])
    expect bobs.text_at("accepted.0.result") == "applied"
    expect bobs.int_at("accepted.0.displaced") == 4
    for index in 1..=2 { expect bobs.json_at("accepted.{index}") == simply_applied }
    expect_displaced(ann.get(plan), 4, add_device("switch", switch("vista")))
    expect ann.get("{plan}/activities/movie").json_at("trace.faults")
      == `[{"kind":"not_passed","device":"switch","format":"vista"}]`

    anns = choose(ann, plan, 4, [4])
    expect anns.int_at("accepted.0.displaced") == 5 and anns.json_at("fixes") == `["movie"]`

    expect send(bob, plan, "out", 1, [samples.remove_device("switch")])
        .int_at("edits.0.alternative")
      == 6
    removal = choose(ann, plan, 6, [6])
    expect removal.int_at("accepted.0.displaced") == 7
    for index, name in ["a", "b"] {
      expect removal.text_at("accepted.0.unplugged.{index}.name") == name
      expect removal.int_at("accepted.0.unplugged.{index}.alternative") == 8 + index
    }

    undoing = choose(ann, plan, 7, [7, 8, 9])
    for index in 0..3 { expect undoing.json_at("accepted.{index}") == simply_applied }
    expect ann.get("{plan}/activities/movie").text_at("trace.status") == "working"
  })
}

test "an activity that an acceptance overwrites is kept" with scenarios {
  with_anns_switch((ann, bob, plan) => {
    anns = save_movie("switch", "vista")
    expect send(ann, plan, "to the switch", 2, [anns]).json_at("edits.0") == simply_applied
    expect send(bob, plan, "flat", 1, [save_movie("tv", "flat")]).int_at("edits.0.alternative") == 1
    expect choose(ann, plan, 4, [1]).int_at("accepted.0.displaced") == 2
    expect_displaced(ann.get(plan), 2, anns)
  })
}

test "a preview of a repeat gets the first receipt, and one of a used id is refused"
    with scenarios {
  with_anns_switch((ann, bob, plan) => {
    _ = send(ann, plan, "to the switch", 2, [save_movie("switch", "vista")])
    _ = send(bob, plan, "flat", 1, [save_movie("tv", "flat")])
    choice = Change { id: "choice", base: 4, accept: [1] }
    receipt = ann.post("{plan}/changes", json.encode(choice))
    expect ann.post("{plan}/preview", json.encode(choice)).body == receipt.body

    other = ann.post("{plan}/preview", json.encode(Change { ..choice, edits: [cable_a()] }))
    expect other.status() == 409 and other.text_at("error") == "id_reused"
  })
}

test "whatever is sent, its preview got the same answer" (seed: u64) with scenarios {
  with_server(() => {
    (ann, bo) = (sign_up("ann"), sign_up("bo"))
    plan = new_theater(ann)
    _ = let_in(ann, plan, "bo")

    // With so few ids and bases, there are repeats, used ids and bases that don't exist yet.
    var rng = random.new(seed)
    for _ in 0..12 {
      var client = if rng.below(2) == 0 { ann } else { bo }
      if rng.below(2) == 0 { client = client.with_header("idempotency-key", "key") }
      proposals = List.filled(rng.below(2), connect("games", "console.out", "amp.in1"))
      change =
        json.encode(Change { id: "{rng.below(3)}", base: 3 * rng.below(2), edits: proposals })
      (shown, given) =
        (client.post("{plan}/preview", change), client.post("{plan}/changes", change))
      expect shown.status() == given.status() and shown.body == given.body
    }
  })
}

// `rest` is any further members of the body.
fn join(name: Str, rest: Str) -> Reply {
  anonymous().post("/join", "\{\"name\":\"{name}\",\"password\":\"{name} password\"{rest}\}")
}

test "once there's a code, joining needs it, and logging in doesn't" with scenarios {
  with_server(() => {
    expect join("ann", `,"code":"none is needed"`).status() == 200
    start(["JOIN_CODE=open the basement"])
    for wrong in [
      "",
      `,"code":"Open the basement"`,
      `,"code":"open the basement "`,
      `,"code":"open"`,
      `,"code":""`,
      `,"code":null`,
      `,"code":7`,
      `,"code":"open the basement\u0000"`,
    ] {
      (free, taken) = (join("cat", wrong), join("ann", wrong))
      expect free.status() == 403 and taken.status() == 403 and free.body == taken.body
    }

    right = `,"code":"open the basement"`
    cat = scenarios.as_user("cat").with_login(join("cat", right))
    expect cat.get("/plans").status() == 200 and log_in("ann").get("/plans").status() == 200
    expect join("ann", right).status() == 409

    form = "name=dan&password=dan+password&code=open+the+basement"
    expect anonymous().post("/join", form, :form).status() == 200
  })
}

test "an empty code stops the server from starting" with scenarios {
  scenarios.run(main, autostart: false, () => {
    ended = scenarios.run_command("JOIN_CODE=")
    expect ended.exit_code == 2 and ended.stderr.contains("JOIN_CODE")
  })
}

// Ann owns a plan that Bob installs, whose revision 1 is made by these edits.
fn with_house(first: [Edit], scene: fn(TestClient, TestClient, Str)) {
  with_server(() => {
    (ann, bob) = (sign_up("ann"), sign_up("bob"))
    plan = "/plans/{ann.post("/plans", `{"title":"House"}`).text_at("id")}"
    _ = let_in(ann, plan, "bob")
    expect send(ann, plan, "rooms", 0, first).int_at("revision") == 1
    scene(ann, bob, plan)
  })
}

fn with_three_rooms(scene: fn(TestClient, TestClient, Str)) {
  with_house(samples.three_rooms_edits(), scene)
}

// Replaces the matrix with the same device but for `zones`, which is JSON and needn't be valid.
fn send_zones(client: TestClient, plan: Str, base: Size, zones: Str) -> Reply {
  plain = Change { id: "zones {base}", base, edits: [replace_device("mx", samples.matrix())] }
  client.post(
    "{plan}/changes",
    json.encode(plain).replace(`"model"`, `"zones":` + zones + `,"model"`),
  )
}

test "a device is shown with its zones, if it has any, after a restart too" with scenarios {
  with_three_rooms((ann, _, plan) => {
    zones = `{"patio":{"outputs":["o2","o1"],"inputs":["i2"]},"yard":{"outputs":["o3"]}}`
    expect send_zones(ann, plan, 1, zones).json_at("edits.0") == simply_applied
    kill()
    start([])
    expect ann.get(plan).json_at("devices.mx.zones") == zones

    expect send_zones(ann, plan, 2, "\{\}").json_at("edits.0") == simply_applied
    expect not ann.get(plan).body.contains("zones")
    plain = send(ann, plan, "plain", 3, [replace_device("mx", samples.matrix())])
    expect plain.text_at("edits.0.result") == "unchanged"
  })
}

test "a change with a malformed zone is refused" with scenarios {
  with_three_rooms((ann, _, plan) => {
    for zones in [
      `{"A":{"outputs":[]}}`,
      `{"A":{"inputs":["i1"]}}`,
      `{"A":{"outputs":["o1"],"inputs":[]}}`,
      `{"A":{"outputs":["i1"]}}`,
      `{"A":{"outputs":["o1"],"inputs":["o1"]}}`,
      `{"A":{"outputs":["o1"]},"B":{"outputs":["o2","o1"]}}`,
      `{"A":{"outputs":["o1","o1"]}}`,
      `{"A":{"outputs":["o1"],"input":["i1"]}}`,
      `{" ":{"outputs":["o1"]}}`,
      `{},"zone":{}`,
    ] {
      expect send_zones(ann, plan, 1, zones).status() == 400
    }

    expect ann.get(plan).int_at("revision") == 1
  })
}

test "the order of zones and of their ports means nothing" with scenarios {
  with_three_rooms((ann, _, plan) => {
    same = send_zones(ann, plan, 1, `{"B":{"outputs":["o2"]},"A":{"outputs":["o1"]}}`)
    expect same.text_at("edits.0.result") == "unchanged"

    forward = `{"A":{"outputs":["o1","o2"],"inputs":["i1","i2"]}}`
    backward = `{"A":{"outputs":["o2","o1"],"inputs":["i2","i1"]}}`
    first = send_zones(ann, plan, 2, forward)
    expect send_zones(ann, plan, 2, backward).body == first.body
    expect send_zones(ann, plan, 3, backward).text_at("edits.0.result") == "unchanged"
  })
}

test "a replacement moves each cable within its zone, or else lists it" with scenarios {
  with_three_rooms((ann, _, plan) => {
    zones = [(Name("C"), zone("p1")), (Name("A"), zone("p3 p2"))]
    bigger = zoned(samples.matrix(outputs: "p1 p2 p3 p4"), zones)
    reply = send(ann, plan, "bigger", 1, [replace_device("mx", bigger)])
    expect reply.text_at("edits.0.moved.c3.from.port") == "p2"
    expect reply.text_at("edits.0.moved.c5.from.port") == "p4"
    expect reply.int_at("edits.0.unplugged.size") == 1 and reply.json_at("breaks") == `["news"]`

    shown = ann.get(plan)
    expect shown.text_at("alternatives.0.proposal.name") == "c4"
    expect shown.text_at("alternatives.0.reason.kind") == "unmatched"
  })
}

test "a trace gives the zones that it uses, after a restart too" with scenarios {
  with_three_rooms((ann, _, plan) => {
    traces = ann.get("{plan}/activities")
    expect traces.json_at("activities.movie.inputs") == `{"den":"in"}`
    expect traces.json_at("activities.movie.zones") == `{"mx":{"A":"i1"}}`
    kill()
    start([])
    expect ann.get("{plan}/activities").body == traces.body
  })
}

test "zones are merged as part of their device" with scenarios {
  with_three_rooms((ann, bob, plan) => {
    picky = zoned(samples.matrix(), [("A", zone("o1")), ("B", zone("o2", "i1"))])
    anns = send(ann, plan, "picky", 1, [replace_device("mx", picky)])
    expect anns.json_at("edits.0") == simply_applied and anns.json_at("breaks") == `["news"]`
    expect anns.json_at("traces.news.faults")
      == `[{"kind":"not_selectable","device":"mx","zone":"B","input":"i2"}]`

    bobs = send(bob, plan, "plain", 1, [replace_device("mx", samples.matrix())])
    expect bobs.text_at("edits.0.reason.kind") == "changed_since_base"
    choice = choose(ann, plan, 3, [1])
    expect choice.json_at("accepted.0")
      == `{"result":"applied","moved":{},"unplugged":[],"displaced":2}`
    expect choice.json_at("fixes") == `["news"]`

    (shown, movie) = (ann.get(plan), ann.get("{plan}/activities/movie"))
    expect_displaced(shown, 2, add_device("mx", picky))
    expect not shown.json_at("devices.mx").contains("zones") and not movie.body.contains("zones")
    expect movie.json_at("trace.inputs") == `{"mx":"i1","den":"in"}`
  })
}

fn together(client: TestClient, plan: Str, names: [Text]) -> Reply {
  client.post("{plan}/together", json.object().put("activities", copy names).finish())
}

test "activities can run together unless they clash, and asking saves nothing" with scenarios {
  with_three_rooms((ann, bob, plan) => {
    both = together(bob, plan, ["movie", "news"])
    expect both.int_at("revision") == 1 and both.text_at("trace.status") == "working"
    expect both.json_at("trace.inputs") == `{"den":"in","bed":"in"}`
    expect both.json_at("trace.zones") == `{"mx":{"A":"i1","B":"i2"}}`
    for place, cable in Map.of_pairs([("0.0", "c1"), ("0.1", "c3"), ("1.0", "c2"), ("1.1", "c4")]) {
      expect both.text_at("trace.routes.{place}.cable") == cable
    }

    expect together(ann, plan, ["news", "movie"]).text_at("trace.routes.0.0.cable") == "c2"
    expect together(ann, plan, ["movie"]).body == ann.get("{plan}/activities/movie").body
    expect together(ann, plan, ["movie", "sport"]).json_at("trace.faults")
      == `[{"kind":"needs_two_inputs","device":"mx","zone":"A","inputs":["i1","i2"]}]`
    expect ann.get(plan).int_at("revision") == 1
  })
}

test "asking for activities together takes 1 to 50 different names of them" with scenarios {
  with_three_rooms((ann, _, plan) => {
    numbers = List.filled_by(47, number => Text("{number}"))
    more = numbers.map(name => samples.save_activity(name, samples.watching("disc", "hall")))
    _ = send(ann, plan, "more", 1, more)
    fifty = numbers + ["movie", "news", "sport"]
    expect together(ann, plan, fifty).status() == 200
    expect together(ann, plan, ["movie", "nap"]).status() == 404
    bad_lists: List<List<Text>> = [[], ["movie", "movie"], ["nap", "nap"], [" "], fifty + ["nap"]]
    for names in bad_lists { expect together(ann, plan, names).status() == 400 }
    for body in ["\{\}", `{"activities":"movie"}`, `{"activities":[1]}`, `{"activities":null}`] {
      expect ann.post("{plan}/together", body).status() == 400
    }
  })
}

test "a stranger who asks for activities together can't tell that the plan exists" with scenarios {
  with_three_rooms((_, _, plan) => {
    (cy, names) = (sign_up("cy"), [Text(each("movie", "nap"))])
    (real, made_up) = (together(cy, plan, names), together(cy, "/plans/none", names))
    expect real.status() == 404 and real.body == made_up.body
  })
}

fn old_avr() -> Device {
  Device {
    inputs: ports("phono:rca cd:rca"),
    outputs: ports("fl:spk fr:spk"),
    passes: formats("stereo"),
  }
}

fn new_avr() -> Device {
  Device {
    ..old_avr(),
    inputs: ports("CD:rca PHONO:rca AUX:rca OPT:optical"),
    outputs: ports("R:spk L:spk"),
  }
}

// A deck and a player feed two speakers through `old_avr()`.
fn with_stereo(scene: fn(TestClient, TestClient, Str)) {
  source = Device { outputs: ports("out:rca"), sends: formats("stereo") }
  speaker = Device { inputs: ports("in:spk"), accepts: formats("stereo") }
  signals = ["left", "right"].map(name => samples.signal("deck", name, "stereo"))
  stereo = ["deck", "player"].map(name => add_device(name, source))
    + ["left", "right"].map(name => add_device(name, speaker))
    + [
      add_device("avr", old_avr()),
      connect("c1", "deck.out", "avr.phono", "stereo"),
      connect("c2", "player.out", "avr.cd", "stereo"),
      connect("c3", "avr.fl", "left.in", "stereo"),
      connect("c4", "avr.fr", "right.in", "stereo"),
      samples.save_activity("records", Activity { signals }),
    ]

  with_house(stereo, scene)
}

// The cables at a path of a reply, with the receiver's ports that they're in, as in "c1:CD c3:L".
fn at_avr(reply: Reply, path: Str) -> Text {
  cables = json.try_decode<Map<Name, Cable>>(reply.json_at(path)) else panic("those aren't cables")
  places = cables.map((name, cable) => {
    "{name}:{if cable.from.device == "avr" { cable.from.port } else { cable.to.port }}"
  })

  places.sorted().join(" ")
}

fn fully_listed() -> Edit {
  replace_device("avr", new_avr(), listed("phono:PHONO cd:CD", "fl:L fr:R"))
}

// Sends an edit of a device from base 1 with `entries` as its `ports`, which is JSON and needn't be
// valid.
fn send_ports(client: TestClient, plan: Str, proposal: Edit, entries: Str) -> Reply {
  plain = json.encode(Change { id: "new", base: 1, edits: [proposal] })
  client.post("{plan}/changes", plain.replace(`"name"`, `"ports":` + entries + `,"name"`))
}

test "a replacement puts each listed cable in the port that's named for it" with scenarios {
  with_stereo((ann, _, plan) => {
    change = json.encode(Change { id: "new", base: 1, edits: [fully_listed()] })
    preview = ann.post("{plan}/preview", change)
    reply = ann.post("{plan}/changes", change)
    expect at_avr(reply, "edits.0.moved") == "c1:PHONO c2:CD c3:L c4:R"
    expect reply.json_at("edits.0.unplugged") == "[]" and reply.json_at("breaks") == "[]"
    expect reply.body == preview.body
    expect at_avr(ann.get(plan), "cables") == "c1:PHONO c2:CD c3:L c4:R"
  })
}

test "listing no ports is the same as leaving them out" with scenarios {
  with_stereo((ann, _, plan) => {
    plain = replace_device("avr", new_avr())
    reply = match each("", `{}`, `{"inputs":{},"outputs":{}}`) {
      "" => send(ann, plan, "new", 1, [plain])
      entries => send_ports(ann, plan, plain, entries)
    }

    expect at_avr(reply, "edits.0.moved") == "c1:CD c2:PHONO c3:R c4:L"
    expect not ann.get("{plan}/changes").body.contains(`"ports"`)
    for again in [plain, replace_device("avr", new_avr(), listed())] {
      change = json.encode(Change { id: "new", base: 1, edits: [again] })
      for route in ["preview", "changes"] {
        expect ann.post("{plan}/{route}", change).body == reply.body
      }
    }
  })
}

test "listed cables are placed first, and an entry with no cable does nothing" with scenarios {
  with_stereo((ann, _, plan) => {
    partly = replace_device("avr", new_avr(), listed("cd:CD tape:PHONO", "fr:R"))
    expect at_avr(send(ann, plan, "new", 1, [partly]), "edits.0.moved")
      == "c1:PHONO c2:CD c3:L c4:R"
  })
}

test "a listed cable that doesn't suit its port is unmatched, though others are free"
    with scenarios {
  with_stereo((ann, _, plan) => {
    reply = send(ann, plan, "new", 1, [replace_device("avr", new_avr(), listed("phono:OPT"))])
    expect at_avr(reply, "edits.0.moved") == "c2:CD c3:R c4:L"
    expect reply.int_at("edits.0.unplugged.size") == 1 and reply.json_at("breaks") == `["records"]`
    expect reply.text_at("edits.0.unplugged.0.name") == "c1"

    shown = ann.get(plan)
    expect at_avr(shown, "cables") == "c2:CD c3:R c4:L"
    expect shown.text_at("alternatives.0.proposal.name") == "c1"
    expect shown.text_at("alternatives.0.reason.kind") == "unmatched"
  })
}

test "replacing a device with itself can swap two cables" with scenarios {
  with_stereo((ann, _, plan) => {
    crossed = replace_device("avr", old_avr(), listed(outputs: each("fl:fr fr:fl", "fl:fr")))
    reply = send(ann, plan, "swap", 1, [crossed])
    expect reply.text_at("edits.0.result") == "applied"
    expect at_avr(reply, "edits.0.moved") == "c3:fr c4:fl"
    expect at_avr(ann.get(plan), "cables") == "c1:phono c2:cd c3:fr c4:fl"
  })
}

test "replacing a device with itself is unchanged if no cable would move" with scenarios {
  with_stereo((ann, _, plan) => {
    same = replace_device("avr", old_avr(), listed(outputs: each("fl:fl", "center:fl")))
    expect send(ann, plan, "same", 1, [same]).text_at("edits.0.result") == "unchanged"
  })
}

test "a change with malformed ports is refused" with scenarios {
  with_stereo((ann, _, plan) => {
    for entries in [
      `{"inputs":{"phono":"TAPE"}}`,
      `{"inputs":{"phono":"L"}}`,
      `{"inputs":{"phono":"CD","cd":"CD"}}`,
      `{"inputs":{"tape":"TAPE"}}`,
      `{"inputs":{"phono":"CD","phono":"AUX"}}`,
      `{"inputs":{" ":"CD"}}`,
      `{"outputs":{"fl":"CD"}}`,
      `{"outputs":{"fl":"L","center":"L"}}`,
      `{"phono":"PHONO"}`,
    ] {
      expect send_ports(ann, plan, replace_device("avr", new_avr()), entries).status() == 400
    }

    for other in [add_device("spare", new_avr()), samples.remove_device("avr")] {
      for entries in [`{"inputs":{"phono":"PHONO"}}`, `{}`] {
        expect send_ports(ann, plan, other, entries).status() == 400
      }
    }

    expect ann.get(plan).int_at("revision") == 1
  })
}

test "a held replacement keeps its ports, and accepting it uses them" with scenarios {
  with_stereo((ann, bob, plan) => {
    anns = Device { ..old_avr(), model: "Mark II" }
    _ = send(ann, plan, "model", 1, [replace_device("avr", anns)])
    bobs = send(bob, plan, "new", 1, [fully_listed()])
    expect bobs.text_at("edits.0.reason.kind") == "changed_since_base"

    entries = `{"inputs":{"phono":"PHONO","cd":"CD"},"outputs":{"fl":"L","fr":"R"}}`
    for _ in 0..2 {
      expect ann.get(plan).json_at("alternatives.0.proposal.ports") == entries
      expect ann.get("{plan}/changes").json_at("changes.2.change.edits.0.ports") == entries
      kill()
      start([])
    }

    expect choose(ann, plan, 3, [1]).int_at("accepted.0.displaced") == 2
    shown = ann.get(plan)
    expect at_avr(shown, "cables") == "c1:PHONO c2:CD c3:L c4:R"
    expect_displaced(shown, 2, add_device("avr", anns))
  })
}

test "my ports aren't dropped if someone has entered the receiver before me" with scenarios {
  with_stereo((ann, bob, plan) => {
    anns = Device { ..new_avr(), model: each("", "Mark II") }
    _ = send(ann, plan, "new", 1, [replace_device("avr", anns)])
    bobs = send(bob, plan, "new", 1, [fully_listed()])
    expect bobs.text_at("edits.0.result") == "held"
    expect bobs.text_at("edits.0.reason.kind") == "changed_since_base"
    expect ann.get(plan).json_at("alternatives.0.proposal") == json.encode(fully_listed())

    kill()
    start([])
    expect at_avr(choose(ann, plan, 3, [1]), "accepted.0.moved") == "c1:PHONO c2:CD c3:L c4:R"
  })
}

test "the same receiver with the same ports is unchanged" with scenarios {
  with_stereo((ann, bob, plan) => {
    _ = send(ann, plan, "new", 1, [fully_listed()])
    expect send(bob, plan, "new", 1, [fully_listed()]).text_at("edits.0.result") == "unchanged"
  })
}

fn speakers_swapped() -> Edit {
  replace_device("avr", old_avr(), listed(outputs: "fl:fr fr:fl"))
}

test "a swap that two people record is made once" with scenarios {
  with_stereo((ann, bob, plan) => {
    _ = send(ann, plan, "swap", 1, [speakers_swapped()])
    expect send(bob, plan, "swap", 1, [speakers_swapped()]).text_at("edits.0.result") == "unchanged"
    shown = ann.get(plan)
    expect at_avr(shown, "cables") == "c1:phono c2:cd c3:fr c4:fl"
    expect shown.json_at("alternatives") == "[]"
  })
}

test "ports go by where my change's earlier steps left the cables" with scenarios {
  with_stereo((ann, _, plan) => {
    _ = send(ann, plan, "both", 1, [speakers_swapped(), fully_listed()])
    expect at_avr(ann.get(plan), "cables") == "c1:PHONO c2:CD c3:R c4:L"
  })
}

test "an entry whose cable has left means the one that's now in its port" with scenarios {
  with_stereo((ann, bob, plan) => {
    relaid = [samples.disconnect("c1"), connect("c5", "deck.out", "avr.phono", "stereo")]
    _ = send(ann, plan, "relaid", 1, relaid)
    bobs = send(bob, plan, "new", 1, [replace_device("avr", new_avr(), listed("phono:AUX"))])
    expect bobs.text_at("edits.0.result") == "held"
    expect at_avr(choose(ann, plan, 3, [1]), "accepted.0.moved") == "c2:CD c3:R c4:L c5:AUX"
  })
}

test "a displaced receiver comes back with its cables where they were" with scenarios {
  with_stereo((ann, bob, plan) => {
    _ = send(ann, plan, "new", 1, [fully_listed()])
    _ = send(bob, plan, "rival", 1, [
      replace_device("avr", Device { ..old_avr(), model: "Mark II" }),
    ])
    expect at_avr(choose(ann, plan, 3, [1]), "accepted.0.moved") == "c1:phono c2:cd c3:fl c4:fr"
    expect_displaced(ann.get(plan), 2, add_device("avr", new_avr()))

    kill()
    start([])
    expect at_avr(choose(ann, plan, 4, [2]), "accepted.0.moved") == "c1:PHONO c2:CD c3:L c4:R"
  })
}

test "accepting the device that a swap displaced undoes the swap" with scenarios {
  with_stereo((ann, bob, plan) => {
    _ = send(ann, plan, "better", 1, [connect("c3", "avr.fl", "left.in", "stereo surround")])
    expect send(bob, plan, "swap", 1, [speakers_swapped()]).text_at("edits.0.result") == "held"
    expect at_avr(choose(ann, plan, 3, [1]), "accepted.0.moved") == "c3:fr c4:fl"
    undone = choose(ann, plan, 4, [2])
    expect undone.text_at("accepted.0.result") == "applied"
    expect at_avr(undone, "accepted.0.moved") == "c3:fl c4:fr"
  })
}

test "a repeat has the same ports, in any order" with scenarios {
  with_stereo((ann, _, plan) => {
    first = send(ann, plan, "new", 1, [fully_listed()])
    reordered = replace_device("avr", new_avr(), listed("cd:CD phono:PHONO", "fl:L fr:R"))
    expect send(ann, plan, "new", 1, [reordered]).body == first.body

    other = replace_device("avr", new_avr(), listed("phono:AUX cd:CD", "fl:L fr:R"))
    for proposal in [other, replace_device("avr", new_avr())] {
      refusal = send(ann, plan, "new", 1, [proposal])
      expect refusal.status() == 409 and refusal.text_at("error") == "id_reused"
    }
  })
}

// The next two tests find each route by themselves, starting from this household. A change's id
// has the household's name in it, so that they make up new ids, and aren't refused for reusing one.
fn set_up_customer(name: Str) -> Customer {
  (owner, installer, spare) = (sign_up(name), sign_up("{name}_fitter"), sign_up("{name}_spare"))
  plan = new_theater(owner)
  _ = let_in(owner, plan, installer.name)
  spares_place = let_in(owner, plan, spare.name)
  mixed_down = Signal { from: "player", to: "amp", format: "surround", arrives_as: "stereo" }
  rewiring = [
    connect("games", "console.out", "amp.in1"),
    samples.disconnect("long"),
    samples.replace_device("amp", samples.receiver("a"), listed("in1:a", "out:out")),
    samples.remove_device("tv"),
    samples.add_device("{name}'s switch", samples.receiver("a b", "c d")),
    add_device("matrix", zoned(samples.matrix(), [("A", zone("o1", "i1"))])),
    samples.save_activity("matinee", Activity { signals: [mixed_down] }),
    :remove_activity(Named { name: "matinee" }),
    samples.save_activity("encore", samples.movie()),
  ]

  visit = json.encode(Change { id: "{name}'s visit", base: 1, edits: copy rewiring })
  for route in ["preview", "changes"] {
    expect installer.post("{plan}/{route}", visit).status() == 200
  }

  choices = Change { id: "{name}'s choices", base: 2, discard: [3, 4], accept: [1, 2] }
  for route in ["preview", "changes"] {
    expect owner.post("{plan}/{route}", json.encode(choices)).status() == 200
  }

  expect installer.get("{plan}/activities/movie").status() == 200
  expect together(installer, plan, ["movie", "encore"]).status() == 200
  Customer {
    people: [owner, installer],
    refused: [
      (installer, "DELETE /plans/:plan_id"),
      (installer, "POST /plans/:plan_id/installers"),
    ],
    leavers: [(spare, owner.new_request("DELETE", spares_place, ""))],
  }
}

test "each route keeps households apart" with scenarios {
  set_time_limit(5m)

  // An installer visits many homes, so an owner may let in anyone whose name they know.
  access_test.run(with_server, set_up_customer, [
    :shared_input("POST /plans/:plan_id/installers", "name"),
  ])
}

test "no sequence of requests breaks a rule" (seed: request_search.Seed) with scenarios {
  request_search.run(with_server, seed, set_up_customer)
}
