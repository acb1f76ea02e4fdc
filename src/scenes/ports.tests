// Scenes of replacing a receiver, with `ports` to say where its cables go.
import json
import server/scenarios { Reply, TestClient, kill, start }
import /src/clients { choose, expect_displaced, old_avr, send, with_stereo }
import /src/edits { Change, Edit }
import /src/samples { add_device, connect, listed, ports, replace_device }
import /src/wiring { Cable, Device, Name }

fn new_avr() -> Device {
  Device {
    ..old_avr(),
    inputs: ports("CD:rca PHONO:rca AUX:rca OPT:optical"),
    outputs: ports("R:spk L:spk"),
  }
}

// The cables at a path of a reply, with the receiver's ports that they're in, as in "c1:CD c3:L".
fn at_avr(reply: Reply, path: Str) -> Text {
  cables = json.try_decode<Map<Name, Cable>>(reply.json_at(path)) else panic("those aren't cables")
  places = cables.map((name, cable) => {
    "{name}:{if cable.from.device == "avr" { cable.from.port } else { cable.to.port }}"
  })

  places.sorted().join(" ")
}

fn fully_listed() -> Edit {
  replace_device("avr", new_avr(), listed("phono:PHONO cd:CD", "fl:L fr:R"))
}

fn speakers_swapped() -> Edit {
  replace_device("avr", old_avr(), listed(outputs: "fl:fr fr:fl"))
}

// Sends an edit of a device from base 1 with `entries` as its `ports`, which is JSON and needn't be
// valid.
fn send_ports(client: TestClient, plan: Str, proposal: Edit, entries: Str) -> Reply {
  plain = json.encode(Change { id: "new", base: 1, edits: [proposal] })
  client.post("{plan}/changes", plain.replace(`"name"`, `"ports":` + entries + `,"name"`))
}

// ## From the latest revision

test "a replacement puts each listed cable in the port that's named for it" with scenarios {
  with_stereo((ann, _, plan) => {
    change = json.encode(Change { id: "new", base: 1, edits: [fully_listed()] })
    preview = ann.post("{plan}/preview", change)
    reply = ann.post("{plan}/changes", change)
    expect at_avr(reply, "edits.0.moved") == "c1:PHONO c2:CD c3:L c4:R"
    expect reply.json_at("edits.0.unplugged") == "[]" and reply.json_at("breaks") == "[]"
    expect reply.body == preview.body
    expect at_avr(ann.get(plan), "cables") == "c1:PHONO c2:CD c3:L c4:R"
  })
}

test "listing no ports is the same as leaving them out" with scenarios {
  with_stereo((ann, _, plan) => {
    plain = replace_device("avr", new_avr())
    reply = match each("", "null", `{}`, `{"inputs":{},"outputs":{}}`) {
      "" => send(ann, plan, "new", 1, [plain])
      entries => send_ports(ann, plan, plain, entries)
    }

    expect at_avr(reply, "edits.0.moved") == "c1:CD c2:PHONO c3:R c4:L"
    expect not ann.get("{plan}/changes").body.contains(`"ports"`)
    for again in [plain, replace_device("avr", new_avr(), listed())] {
      change = json.encode(Change { id: "new", base: 1, edits: [again] })
      for route in ["preview", "changes"] {
        expect ann.post("{plan}/{route}", change).body == reply.body
      }
    }
  })
}

test "listed cables are placed first, and an entry with no cable does nothing" with scenarios {
  with_stereo((ann, _, plan) => {
    partly = replace_device("avr", new_avr(), listed("cd:CD tape:PHONO", "fr:R"))
    expect at_avr(send(ann, plan, "new", 1, [partly]), "edits.0.moved")
      == "c1:PHONO c2:CD c3:L c4:R"
  })
}

test "a listed cable that doesn't suit its port is unmatched, though others are free"
    with scenarios {
  with_stereo((ann, _, plan) => {
    reply = send(ann, plan, "new", 1, [replace_device("avr", new_avr(), listed("phono:OPT"))])
    expect at_avr(reply, "edits.0.moved") == "c2:CD c3:R c4:L"
    expect reply.int_at("edits.0.unplugged.size") == 1 and reply.json_at("breaks") == `["records"]`
    expect reply.text_at("edits.0.unplugged.0.name") == "c1"

    shown = ann.get(plan)
    expect at_avr(shown, "cables") == "c2:CD c3:R c4:L"
    expect shown.text_at("alternatives.0.proposal.name") == "c1"
    expect shown.text_at("alternatives.0.reason.kind") == "unmatched"
  })
}

test "replacing a device with itself can swap two cables" with scenarios {
  with_stereo((ann, _, plan) => {
    crossed = replace_device("avr", old_avr(), listed(outputs: each("fl:fr fr:fl", "fl:fr")))
    reply = send(ann, plan, "swap", 1, [crossed])
    expect reply.text_at("edits.0.result") == "applied"
    expect at_avr(reply, "edits.0.moved") == "c3:fr c4:fl"
    expect at_avr(ann.get(plan), "cables") == "c1:phono c2:cd c3:fr c4:fl"
  })
}

test "replacing a device with itself is unchanged if no cable would move" with scenarios {
  with_stereo((ann, _, plan) => {
    same = replace_device("avr", old_avr(), listed(outputs: each("fl:fl", "center:fl")))
    expect send(ann, plan, "same", 1, [same]).text_at("edits.0.result") == "unchanged"
  })
}

test "a change with malformed ports is refused" with scenarios {
  with_stereo((ann, _, plan) => {
    for entries in [
      `{"inputs":{"phono":"TAPE"}}`,
      `{"inputs":{"phono":"L"}}`,
      `{"inputs":{"phono":"CD","cd":"CD"}}`,
      `{"inputs":{"tape":"TAPE"}}`,
      `{"inputs":{"phono":"CD","phono":"AUX"}}`,
      `{"inputs":{" ":"CD"}}`,
      `{"outputs":{"fl":"CD"}}`,
      `{"outputs":{"fl":"L","center":"L"}}`,
      `{"phono":"PHONO"}`,
    ] {
      expect send_ports(ann, plan, replace_device("avr", new_avr()), entries).status() == 400
    }

    for other in [add_device("spare", new_avr()), samples.remove_device("avr")] {
      for entries in [`{"inputs":{"phono":"PHONO"}}`, `{}`] {
        expect send_ports(ann, plan, other, entries).status() == 400
      }
    }

    expect ann.get(plan).int_at("revision") == 1
  })
}

test "ports go by where my change's earlier steps left the cables" with scenarios {
  with_stereo((ann, _, plan) => {
    _ = send(ann, plan, "both", 1, [speakers_swapped(), fully_listed()])
    expect at_avr(ann.get(plan), "cables") == "c1:PHONO c2:CD c3:R c4:L"
  })
}

test "a repeat has the same ports, in any order" with scenarios {
  with_stereo((ann, _, plan) => {
    first = send(ann, plan, "new", 1, [fully_listed()])
    reordered = replace_device("avr", new_avr(), listed("cd:CD phono:PHONO", "fl:L fr:R"))
    expect send(ann, plan, "new", 1, [reordered]).body == first.body

    other = replace_device("avr", new_avr(), listed("phono:AUX cd:CD", "fl:L fr:R"))
    for proposal in [other, replace_device("avr", new_avr())] {
      refusal = send(ann, plan, "new", 1, [proposal])
      expect refusal.status() == 409 and refusal.text_at("error") == "id_reused"
    }
  })
}

// ## From an earlier base

test "a held replacement keeps its ports, and accepting it uses them" with scenarios {
  with_stereo((ann, bob, plan) => {
    anns = Device { ..old_avr(), model: "Mark II" }
    _ = send(ann, plan, "model", 1, [replace_device("avr", anns)])
    bobs = send(bob, plan, "new", 1, [fully_listed()])
    expect bobs.text_at("edits.0.reason.kind") == "changed_since_base"

    entries = `{"inputs":{"phono":"PHONO","cd":"CD"},"outputs":{"fl":"L","fr":"R"}}`
    for _ in 0..2 {
      expect ann.get(plan).json_at("alternatives.0.proposal.ports") == entries
      expect ann.get("{plan}/changes").json_at("changes.2.change.edits.0.ports") == entries
      kill()
      start([])
    }

    expect choose(ann, plan, 3, [1]).int_at("accepted.0.displaced") == 2
    shown = ann.get(plan)
    expect at_avr(shown, "cables") == "c1:PHONO c2:CD c3:L c4:R"
    expect_displaced(shown, 2, add_device("avr", anns))
  })
}

test "my ports aren't dropped if someone has entered the receiver before me" with scenarios {
  with_stereo((ann, bob, plan) => {
    anns = Device { ..new_avr(), model: each("", "Mark II") }
    _ = send(ann, plan, "new", 1, [replace_device("avr", anns)])
    bobs = send(bob, plan, "new", 1, [fully_listed()])
    expect bobs.text_at("edits.0.result") == "held"
    expect bobs.text_at("edits.0.reason.kind") == "changed_since_base"
    expect ann.get(plan).json_at("alternatives.0.proposal") == json.encode(fully_listed())

    kill()
    start([])
    expect at_avr(choose(ann, plan, 3, [1]), "accepted.0.moved") == "c1:PHONO c2:CD c3:L c4:R"
  })
}

test "the same receiver with the same ports is unchanged" with scenarios {
  with_stereo((ann, bob, plan) => {
    _ = send(ann, plan, "new", 1, [fully_listed()])
    expect send(bob, plan, "new", 1, [fully_listed()]).text_at("edits.0.result") == "unchanged"
  })
}

test "a swap that two people record is made once" with scenarios {
  with_stereo((ann, bob, plan) => {
    _ = send(ann, plan, "swap", 1, [speakers_swapped()])
    expect send(bob, plan, "swap", 1, [speakers_swapped()]).text_at("edits.0.result") == "unchanged"
    shown = ann.get(plan)
    expect at_avr(shown, "cables") == "c1:phono c2:cd c3:fr c4:fl"
    expect shown.json_at("alternatives") == "[]"
  })
}

test "an entry whose cable has left means the one that's now in its port" with scenarios {
  with_stereo((ann, bob, plan) => {
    relaid = [samples.disconnect("c1"), connect("c5", "deck.out", "avr.phono", "stereo")]
    _ = send(ann, plan, "relaid", 1, relaid)
    bobs = send(bob, plan, "new", 1, [replace_device("avr", new_avr(), listed("phono:AUX"))])
    expect bobs.text_at("edits.0.result") == "held"
    expect at_avr(choose(ann, plan, 3, [1]), "accepted.0.moved") == "c2:CD c3:R c4:L c5:AUX"
  })
}

// ## Going back to a displaced receiver

// Each alternative's id, the name that it's about and its reason, as in "3 c2 unmatched".
fn alternatives_in(shown: Reply) -> List<Text> {
  List.filled_by(shown.int_at("alternatives.size"), index => {
    at = "alternatives.{index}"
    (name, reason) = (shown.text_at("{at}.proposal.name"), shown.text_at("{at}.reason.kind"))
    "{shown.int_at("{at}.id")} {name} {reason}"
  })
}

test "a displaced receiver comes back with its cables where they were" with scenarios {
  with_stereo((ann, bob, plan) => {
    _ = send(ann, plan, "new", 1, [fully_listed()])
    _ = send(bob, plan, "rival", 1, [
      replace_device("avr", Device { ..old_avr(), model: "Mark II" }),
    ])
    expect at_avr(choose(ann, plan, 3, [1]), "accepted.0.moved") == "c1:phono c2:cd c3:fl c4:fr"
    expect_displaced(ann.get(plan), 2, add_device("avr", new_avr()))

    kill()
    start([])
    expect at_avr(choose(ann, plan, 4, [2]), "accepted.0.moved") == "c1:PHONO c2:CD c3:L c4:R"
  })
}

test "a displaced receiver takes a newer cable too, and an unmatched one is accepted apart"
    with scenarios {
  with_stereo((ann, bob, plan) => {
    _ = send(ann, plan, "new", 1, [fully_listed()])
    with_tape = Device { ..old_avr(), inputs: ports("phono:rca tape:optical") }
    _ = send(bob, plan, "tape", 1, [replace_device("avr", with_tape)])
    _ = choose(ann, plan, 3, [1])
    expect at_avr(ann.get(plan), "cables") == "c1:phono c3:fl c4:fr"
    expect alternatives_in(ann.get(plan)) == ["2 avr displaced", "3 c2 unmatched"]
    expect ann.get(plan).json_at("alternatives.0.proposal")
      == json.encode(add_device("avr", new_avr()))

    tv = add_device("tv", Device { outputs: ports("out:optical") })
    _ = send(ann, plan, "tv", 4, [tv, connect("c5", "tv.out", "avr.tape", "stereo")])
    _ = choose(ann, plan, 5, [2])
    expect at_avr(ann.get(plan), "cables") == "c1:PHONO c3:L c4:R c5:OPT"
    expect alternatives_in(ann.get(plan)) == ["3 c2 unmatched", "4 avr displaced"]

    _ = choose(ann, plan, 6, [3])
    expect at_avr(ann.get(plan), "cables") == "c1:PHONO c2:CD c3:L c4:R c5:OPT"
    expect_displaced(ann.get(plan), 4, add_device("avr", with_tape))
  })
}

test "accepting the device that a swap displaced undoes the swap" with scenarios {
  with_stereo((ann, bob, plan) => {
    _ = send(ann, plan, "better", 1, [connect("c3", "avr.fl", "left.in", "stereo surround")])
    expect send(bob, plan, "swap", 1, [speakers_swapped()]).text_at("edits.0.result") == "held"
    expect at_avr(choose(ann, plan, 3, [1]), "accepted.0.moved") == "c3:fr c4:fl"
    undone = choose(ann, plan, 4, [2])
    expect undone.text_at("accepted.0.result") == "applied"
    expect at_avr(undone, "accepted.0.moved") == "c3:fl c4:fr"
  })
}
