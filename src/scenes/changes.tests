// Scenes of merging changes. Those about zones and a replacement's `ports` have files of their own.
import json
import tasks
import server/scenarios { Reply, TestClient, day, kill, start }
import /src/activity { Activity }
import /src/clients {
  choose, expect_displaced, let_in, log_in, new_theater, send, sign_up, simply_applied, with_house,
  with_server, with_stereo,
}
import /src/edits { Change, Edit }
import /src/samples { add_device, connect, ports, replace_device, switch }
import /src/wiring { Device }

test "a change is merged, and its receipt says what became of each edit" with scenarios {
  with_server(() => {
    ann = sign_up("ann")
    plan = new_theater(ann)
    reply = ann.post(
      "{plan}/changes",
      `
        {"id": "monday", "base": 1, "edits": [
          {"op": "disconnect", "name": "long"},
          {"op": "connect", "name": "games", "cable": {"carries": ["vista"],
            "from": {"device": "console", "port": "out"}, "to": {"device": "amp", "port": "in1"}}}]}
        `,
    )
    expect reply.text_at("edits.0.result") == "applied"
    expect reply.json_at("edits.1")
      == `{"result":"held","alternative":1,"reason":{"kind":"port_taken","cables":["short"]}}`

    kill()
    start([])
    shown = ann.get(plan)
    expect shown.int_at("revision") == 2 and shown.text_at("cables.short.to.port") == "in1"
    expect shown.text_at("alternatives.0.proposal.name") == "games"
  })
}

test "a change with one malformed edit is refused as a whole" with scenarios {
  with_server(() => {
    ann = sign_up("ann")
    plan = new_theater(ann)
    malformed = each(
      `{"op": "disconnect", "name": " "}`,
      `{"op": "save_activity", "name": "silence", "activity": {"signals": []}}`,
      `
        {"op": "save_activity", "name": "in place", "activity": {"signals":
          [{"from": "tv", "to": "tv", "format": "vista", "arrives_as": "surround"}]}}
        `,
      `
        {"op": "connect", "name": "loop", "cable": {"carries": [],
          "from": {"device": "amp", "port": "out"}, "to": {"device": "amp", "port": "in2"}}}
        `,
    )
    start_of_change = `{"id": "monday", "base": 1, "edits": [{"op": "disconnect", "name": "long"}`
    expect ann.post("{plan}/changes", "{start_of_change}, {malformed}]\}").status() == 400
    expect ann.post("{plan}/changes", "{start_of_change}]\}").int_at("revision") == 2
  })
}

test "an activity can have 16 signals, and no more" with scenarios {
  with_server(() => {
    ann = sign_up("ann")
    plan = new_theater(ann)
    count = each(16, 17)
    signals = List.filled(count, `{"from":"player","to":"tv","format":"vista"}`).join(",")
    save = `{"op":"save_activity","name":"party","activity":{"signals":[` + signals + "]}}"
    reply = ann.post("{plan}/changes", `{"id":"party","base":1,"edits":[` + save + "]}")
    if count == 16 {
      expect reply.int_at("traces.party.routes.size") == 16
    } else {
      expect reply.status() == 400 and ann.get(plan).int_at("revision") == 1
    }
  })
}

test "the history says who made each change since a revision" with scenarios {
  with_server(() => {
    (ann, bo) = (sign_up("ann"), sign_up("bo"))
    plan = new_theater(ann)
    _ = let_in(ann, plan, "bo")
    sent = send(bo, plan, "monday", 1, [connect("games", "console.out", "amp.in2")])
    history = ann.get("{plan}/changes?after=1")
    expect history.int_at("changes.size") == 1 and history.text_at("changes.0.by.name") == "bo"
    expect history.json_at("changes.0.receipt") == sent.body

    // Bo's work outlasts his account, but his name doesn't.
    expect bo.delete("/me").status() == 204
    expect scenarios.becomes_true(1m, () => ann.get(plan).int_at("installers.size") == 0)
    expect ann.get(plan).contains("games") and not ann.get("{plan}/changes").contains(`"bo"`)
  })
}

// ## Repeats and races

test "a change that's sent again a month later gets its first receipt" with scenarios {
  with_server(() => {
    ann = sign_up("ann")
    plan = new_theater(ann)
    rival = [connect("games", "console.out", "amp.in1")]
    first = send(ann, plan, "monday", 1, rival)
    scenarios.move_clock(day * 30)
    later = log_in("ann")
    expect send(later, plan, "monday", 1, rival).body == first.body
    expect send(later, plan, "monday", 1, []).text_at("error") == "id_reused"
    expect later.get(plan).int_at("revision") == 2
  })
}

fn claim_port(client: TestClient, plan: Str, number: Int) -> Reply {
  send(client, plan, "{number}", 1, [connect("cable {number}", "console.out", "amp.in2")])
}

// This runs many times, with other orders of the requests, and a crash, a power loss, a full disk
// or a failed sync at each write in turn.
test "whatever fails, one of three racing cables gets the port, and each other is kept once"
    with scenarios {
  with_server(() => {
    ann = sign_up("ann")
    plan = new_theater(ann)
    replies = simulate(() => tasks.map_index(3, number => claim_port(ann, plan, number)))
    saved = ann.get(plan)
    retries = tasks.map_index(3, number => claim_port(ann, plan, number))
    for number, reply in replies {
      if reply.end is :status(200) {
        expect saved.contains("cable {number}") and retries[number].body == reply.body
      }
    }

    expect retries.count(reply => reply.text_at("edits.0.result") == "applied") == 1
    shown = ann.get(plan)
    expect shown.int_at("revision") == 4 and shown.int_at("alternatives.size") == 2
  })
}

// ## Two boxes of one name

// Revision 1 has a player, a TV and a movie, but no cables. In revision 2 Ann adds a switch that
// passes the picture.
fn with_anns_switch(scene: fn(TestClient, TestClient, Str)) {
  room = [
    add_device("player", Device { outputs: ports("out"), sends: samples.formats("vista") }),
    add_device("tv", Device { inputs: ports("in"), accepts: samples.formats("vista") }),
    save_movie("tv", "vista"),
  ]

  with_house(room, (ann, bob, plan) => {
    expect send(ann, plan, "switch", 1, [add_device("switch", switch("vista"))]).status() == 200
    scene(ann, bob, plan)
  })
}

fn save_movie(to: Str, format: Str) -> Edit {
  samples.save_activity("movie", Activity { signals: [samples.signal("player", to, format)] })
}

fn cable_a() -> Edit { connect("a", "player.out", "switch.in", "vista") }
fn cable_b() -> Edit { connect("b", "switch.out", "tv.in", "vista") }

// Bob hasn't seen Ann's switch, and wires in one that passes nothing.
fn send_other_switch(bob: TestClient, plan: Str) -> Reply {
  send(bob, plan, "other switch", 1, [add_device("switch", switch("")), cable_a(), cable_b()])
}

const switch_is_held = `{"kind":"device_held","device":"switch"}`

test "my cables are held with my box, and don't go into another of its name" with scenarios {
  with_anns_switch((ann, bob, plan) => {
    reply = send_other_switch(bob, plan)
    for index, reason in [`{"kind":"changed_since_base"}`, switch_is_held, switch_is_held] {
      expect reply.json_at("edits.{index}")
        == "\{\"result\":\"held\",\"alternative\":{index + 1},\"reason\":{reason}\}"
    }

    expect reply.json_at("fixes") == "[]" and ann.get(plan).json_at("cables") == "\{\}"
  })
}

test "accepted cables stay alternatives if the box that's accepted with them does" with scenarios {
  with_anns_switch((ann, bob, plan) => {
    _ = send_other_switch(bob, plan)
    alternatives = ann.get(plan).json_at("alternatives")
    newer = Device { ..switch("vista"), model: "mark 2" }
    _ = send(ann, plan, "newer", 3, [replace_device("switch", newer)])
    reply = choose(bob, plan, 3, [1, 2, 3])
    expect reply.text_at("accepted.0.reason.kind") == "changed_since_base"
    for index in 1..=2 {
      expect reply.json_at("accepted.{index}.reason") == switch_is_held
    }

    expect ann.get(plan).json_at("alternatives") == alternatives
  })
}

test "cables are laid again once a later edit has put my box in" with scenarios {
  with_anns_switch((_, bob, plan) => {
    reply = send(bob, plan, "twice", 2, [
      add_device("switch", switch("")),
      cable_a(),
      replace_device("switch", switch("")),
      cable_b(),
    ])

    expect reply.text_at("edits.0.reason.kind") == "name_taken"
    expect reply.json_at("edits.1.reason") == switch_is_held
    for index in 2..=3 { expect reply.json_at("edits.{index}") == simply_applied }
  })
}

test "a box that an acceptance overwrites or removes is kept, and can be put back" with scenarios {
  with_anns_switch((ann, bob, plan) => {
    _ = send_other_switch(bob, plan)
    bobs = choose(ann, plan, 3, [1, 2, 3])
    expect bobs.text_at("accepted.0.result") == "applied"
    expect bobs.int_at("accepted.0.displaced") == 4
    for index in 1..=2 { expect bobs.json_at("accepted.{index}") == simply_applied }
    expect_displaced(ann.get(plan), 4, add_device("switch", switch("vista")))
    expect ann.get("{plan}/activities/movie").json_at("trace.faults")
      == `[{"kind":"not_passed","device":"switch","format":"vista"}]`

    anns = choose(ann, plan, 4, [4])
    expect anns.int_at("accepted.0.displaced") == 5 and anns.json_at("fixes") == `["movie"]`

    expect send(bob, plan, "out", 1, [samples.remove_device("switch")])
        .int_at("edits.0.alternative")
      == 6
    removal = choose(ann, plan, 6, [6])
    expect removal.int_at("accepted.0.displaced") == 7
    for index, name in ["a", "b"] {
      expect removal.text_at("accepted.0.unplugged.{index}.name") == name
      expect removal.int_at("accepted.0.unplugged.{index}.alternative") == 8 + index
    }

    undoing = choose(ann, plan, 7, [7, 8, 9])
    for index in 0..3 { expect undoing.json_at("accepted.{index}") == simply_applied }
    expect ann.get("{plan}/activities/movie").text_at("trace.status") == "working"
  })
}

test "an activity that an acceptance overwrites is kept" with scenarios {
  with_anns_switch((ann, bob, plan) => {
    anns = save_movie("switch", "vista")
    expect send(ann, plan, "to the switch", 2, [anns]).json_at("edits.0") == simply_applied
    expect send(bob, plan, "flat", 1, [save_movie("tv", "flat")]).int_at("edits.0.alternative") == 1
    expect choose(ann, plan, 4, [1]).int_at("accepted.0.displaced") == 2
    expect_displaced(ann.get(plan), 2, anns)
  })
}

test "a preview of a repeat gets the first receipt, and one of a used id is refused"
    with scenarios {
  with_anns_switch((ann, bob, plan) => {
    _ = send(ann, plan, "to the switch", 2, [save_movie("switch", "vista")])
    _ = send(bob, plan, "flat", 1, [save_movie("tv", "flat")])
    choice = Change { id: "choice", base: 4, accept: [1] }
    receipt = ann.post("{plan}/changes", json.encode(choice))
    expect ann.post("{plan}/preview", json.encode(choice)).body == receipt.body

    other = ann.post("{plan}/preview", json.encode(Change { ..choice, edits: [cable_a()] }))
    expect other.status() == 409 and other.text_at("error") == "id_reused"
  })
}

// ## Disconnecting a cable that has changed

test "an accepted disconnection breaks what used the cable, and keeps no alternative"
    with scenarios {
  with_stereo((ann, bob, plan) => {
    _ = send(ann, plan, "mono", 1, [connect("c1", "deck.out", "avr.phono", "stereo mono")])
    bobs = send(bob, plan, "out", 1, [samples.disconnect("c1")])
    expect bobs.text_at("edits.0.result") == "held"
    expect bobs.text_at("edits.0.reason.kind") == "changed_since_base"

    choice = choose(ann, plan, 3, [1])
    expect choice.json_at("accepted.0") == simply_applied
    expect choice.json_at("breaks") == `["records"]`
      and ann.get(plan).json_at("alternatives") == "[]"
  })
}
