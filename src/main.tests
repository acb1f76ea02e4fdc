// Two tests of the whole server, which find each route by themselves. Scenes of one subject are
// in scenes/.
import json
import server/access_test { Customer }
import server/request_search
import server/scenarios
import ./activity { Activity, Signal }
import ./clients { let_in, new_theater, sign_up, together, with_server }
import ./edits { Change, Named }
import ./samples { add_device, connect, listed, zone, zoned }

// Both tests start from this household. A change's id has the household's name in it, so that they
// make up new ids, and aren't refused for reusing one.
fn set_up_customer(name: Str) -> Customer {
  (owner, installer, spare) = (sign_up(name), sign_up("{name}_fitter"), sign_up("{name}_spare"))
  plan = new_theater(owner)
  _ = let_in(owner, plan, installer.name)
  spares_place = let_in(owner, plan, spare.name)
  mixed_down = Signal { from: "player", to: "amp", format: "surround", arrives_as: "stereo" }
  rewiring = [
    connect("games", "console.out", "amp.in1"),
    samples.disconnect("long"),
    samples.replace_device("amp", samples.receiver("a"), listed("in1:a", "out:out")),
    samples.remove_device("tv"),
    samples.add_device("{name}'s switch", samples.receiver("a b", "c d")),
    add_device("matrix", zoned(samples.matrix(), [("A", zone("o1", "i1"))])),
    samples.save_activity("matinee", Activity { signals: [mixed_down] }),
    :remove_activity(Named { name: "matinee" }),
    samples.save_activity("encore", samples.movie()),
  ]

  visit = json.encode(Change { id: "{name}'s visit", base: 1, edits: copy rewiring })
  for route in ["preview", "changes"] {
    expect installer.post("{plan}/{route}", visit).status() == 200
  }

  choices = Change { id: "{name}'s choices", base: 2, discard: [3, 4], accept: [1, 2] }
  for route in ["preview", "changes"] {
    expect owner.post("{plan}/{route}", json.encode(choices)).status() == 200
  }

  expect installer.get("{plan}/activities/movie").status() == 200
  expect together(installer, plan, ["movie", "encore"]).status() == 200
  Customer {
    people: [owner, installer],
    refused: [
      (installer, "DELETE /plans/:plan_id"),
      (installer, "POST /plans/:plan_id/installers"),
    ],
    leavers: [(spare, owner.new_request("DELETE", spares_place, ""))],
  }
}

test "each route keeps households apart" with scenarios {
  set_time_limit(5m)

  // An installer visits many homes, so an owner may let in anyone whose name they know.
  access_test.run(with_server, set_up_customer, [
    :shared_input("POST /plans/:plan_id/installers", "name"),
  ])
}

test "no sequence of requests breaks a rule" (seed: request_search.Seed) with scenarios {
  request_search.run(with_server, seed, set_up_customer)
}
