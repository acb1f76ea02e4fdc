// Scenes of previewing a change.
import json
import random
import server/scenarios
import /src/clients { let_in, new_theater, send, sign_up, with_server }
import /src/edits { Change }
import /src/samples { connect }

test "a preview changes nothing, and is the receipt that the change then gets" with scenarios {
  with_server(() => {
    ann = sign_up("ann")
    plan = new_theater(ann)
    shown = ann.get(plan).body
    downgrade = [samples.replace_device("amp", samples.receiver("a", "out:optical"))]
    change = json.encode(Change { id: "downgrade", base: 1, edits: copy downgrade })
    preview = ann.post("{plan}/preview", change)
    expect preview.text_at("edits.0.unplugged.0.name") == "long"
    expect preview.json_at("breaks") == `["movie"]`
    expect preview.json_at("traces.movie.faults")
      == `[{"kind":"no_cable","from":["player","amp"],"to":["tv"]}]`
    expect ann.get(plan).body == shown
    expect ann.post("{plan}/changes", change).body == preview.body
  })
}

test "a stranger's preview is refused just as it is for a plan that doesn't exist" with scenarios {
  with_server(() => {
    (plan, bo) = (new_theater(sign_up("ann")), sign_up("bo"))
    change = json.encode(Change { id: "ann's first", base: each(0..3) })
    (real, made_up) = (bo.post("{plan}/preview", change), bo.post("/plans/none/preview", change))
    expect real.status() == 404 and real.body == made_up.body
  })
}

test "whatever is sent, its preview got the same answer" (seed: u64) with scenarios {
  with_server(() => {
    (ann, bo) = (sign_up("ann"), sign_up("bo"))
    plan = new_theater(ann)
    _ = let_in(ann, plan, "bo")

    // With so few ids and bases, there are repeats, used ids and bases that don't exist yet.
    var rng = random.new(seed)
    for _ in 0..12 {
      var client = if rng.below(2) == 0 { ann } else { bo }
      if rng.below(2) == 0 { client = client.with_header("idempotency-key", "key") }
      proposals = List.filled(rng.below(2), connect("games", "console.out", "amp.in1"))
      change =
        json.encode(Change { id: "{rng.below(3)}", base: 3 * rng.below(2), edits: proposals })
      (shown, given) =
        (client.post("{plan}/preview", change), client.post("{plan}/changes", change))
      expect shown.status() == given.status() and shown.body == given.body
    }
  })
}
