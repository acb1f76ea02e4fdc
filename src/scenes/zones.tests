// Scenes of entering and merging devices that have zones.
import json
import server/scenarios { Reply, TestClient, kill, start }
import /src/clients { choose, expect_displaced, send, simply_applied, with_three_rooms }
import /src/edits { Change }
import /src/samples { add_device, replace_device, zone, zoned }
import /src/wiring { Name }

// Replaces the matrix with the same device but for `zones`, which is JSON and needn't be valid.
fn send_zones(client: TestClient, plan: Str, base: Size, zones: Str) -> Reply {
  plain = Change { id: "zones {base}", base, edits: [replace_device("mx", samples.matrix())] }
  client.post(
    "{plan}/changes",
    json.encode(plain).replace(`"model"`, `"zones":` + zones + `,"model"`),
  )
}

test "a device is shown with its zones, if it has any, after a restart too" with scenarios {
  with_three_rooms((ann, _, plan) => {
    zones = `{"patio":{"outputs":["o2","o1"],"inputs":["i2"]},"yard":{"outputs":["o3"]}}`
    expect send_zones(ann, plan, 1, zones).json_at("edits.0") == simply_applied
    kill()
    start([])
    expect ann.get(plan).json_at("devices.mx.zones") == zones

    expect send_zones(ann, plan, 2, "\{\}").json_at("edits.0") == simply_applied
    expect not ann.get(plan).body.contains("zones")
    plain = send(ann, plan, "plain", 3, [replace_device("mx", samples.matrix())])
    expect plain.text_at("edits.0.result") == "unchanged"
  })
}

test "a change with a malformed zone is refused" with scenarios {
  with_three_rooms((ann, _, plan) => {
    for zones in [
      `{"A":{"outputs":[]}}`,
      `{"A":{"inputs":["i1"]}}`,
      `{"A":{"outputs":["o1"],"inputs":[]}}`,
      `{"A":{"outputs":["i1"]}}`,
      `{"A":{"outputs":["o1"],"inputs":["o1"]}}`,
      `{"A":{"outputs":["o1"]},"B":{"outputs":["o2","o1"]}}`,
      `{"A":{"outputs":["o1","o1"]}}`,
      `{"A":{"outputs":["o1"],"input":["i1"]}}`,
      `{" ":{"outputs":["o1"]}}`,
      `{},"zone":{}`,
    ] {
      expect send_zones(ann, plan, 1, zones).status() == 400
    }

    expect ann.get(plan).int_at("revision") == 1
  })
}

test "the order of zones and of their ports means nothing" with scenarios {
  with_three_rooms((ann, _, plan) => {
    same = send_zones(ann, plan, 1, `{"B":{"outputs":["o2"]},"A":{"outputs":["o1"]}}`)
    expect same.text_at("edits.0.result") == "unchanged"

    forward = `{"A":{"outputs":["o1","o2"],"inputs":["i1","i2"]}}`
    backward = `{"A":{"outputs":["o2","o1"],"inputs":["i2","i1"]}}`
    first = send_zones(ann, plan, 2, forward)
    expect send_zones(ann, plan, 2, backward).body == first.body
    expect send_zones(ann, plan, 3, backward).text_at("edits.0.result") == "unchanged"
  })
}

test "a replacement moves each cable within its zone, or else lists it" with scenarios {
  with_three_rooms((ann, _, plan) => {
    zones = [(Name("C"), zone("p1")), (Name("A"), zone("p3 p2"))]
    bigger = zoned(samples.matrix(outputs: "p1 p2 p3 p4"), zones)
    reply = send(ann, plan, "bigger", 1, [replace_device("mx", bigger)])
    expect reply.text_at("edits.0.moved.c3.from.port") == "p2"
    expect reply.text_at("edits.0.moved.c5.from.port") == "p4"
    expect reply.int_at("edits.0.unplugged.size") == 1 and reply.json_at("breaks") == `["news"]`

    shown = ann.get(plan)
    expect shown.text_at("alternatives.0.proposal.name") == "c4"
    expect shown.text_at("alternatives.0.reason.kind") == "unmatched"
  })
}

test "zones are merged as part of their device" with scenarios {
  with_three_rooms((ann, bob, plan) => {
    picky = zoned(samples.matrix(), [("A", zone("o1")), ("B", zone("o2", "i1"))])
    anns = send(ann, plan, "picky", 1, [replace_device("mx", picky)])
    expect anns.json_at("edits.0") == simply_applied and anns.json_at("breaks") == `["news"]`
    expect anns.json_at("traces.news.faults")
      == `[{"kind":"not_selectable","device":"mx","zone":"B","input":"i2"}]`

    bobs = send(bob, plan, "plain", 1, [replace_device("mx", samples.matrix())])
    expect bobs.text_at("edits.0.reason.kind") == "changed_since_base"
    choice = choose(ann, plan, 3, [1])
    expect choice.json_at("accepted.0")
      == `{"result":"applied","moved":{},"unplugged":[],"displaced":2}`
    expect choice.json_at("fixes") == `["news"]`

    (shown, movie) = (ann.get(plan), ann.get("{plan}/activities/movie"))
    expect_displaced(shown, 2, add_device("mx", picky))
    expect not shown.json_at("devices.mx").contains("zones") and not movie.body.contains("zones")
    expect movie.json_at("trace.inputs") == `{"mx":"i1","den":"in"}`
  })
}
