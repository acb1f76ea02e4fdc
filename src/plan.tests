import codec
import json
import random
import sha256
import ./random_edits
import ./receipt
import ./samples {
  add_device, cable, connect, disconnect, listed, receiver, remove_device, replace_device,
  theater_plan,
}
import ./wiring { Rivals }

fn Plan.send(edit self, base: Size, proposal: Edit) -> Outcome {
  @merge(Change { id: "change", base, edits: [proposal] }).edits[0]
}

fn Plan.send_all(edit self, base: Size, proposals: [Edit]) -> List<Outcome> {
  @merge(Change { id: "change", base, edits: copy proposals }).edits
}

fn Plan.choose(edit self, base: Size, id: Int) -> Outcome {
  @merge(Change { id: "choice", base, accept: [id] }).accepted[0]
}

fn Outcome.reason(self) -> Reason? {
  if self is :held(held) { held.reason } else { none }
}

// ## Edits

test "rewiring of different ports from the same base is all accepted" {
  var plan = theater_plan()
  expect plan.send(1, connect("games", "console.out", "amp.in2")) is :applied(_)
  expect plan.send(1, connect("long", "amp.out", "tv.in2")) is :applied(_)
  expect plan.revision == 3 and plan.wiring.cables.size == 3 and plan.alternatives.is_empty()
}

test "the first connection to reach a port gets it, and the next is kept as an alternative" {
  var plan = theater_plan()
  expect plan.send(1, connect("games", "console.out", "amp.in2")) is :applied(_)
  rival = connect("short", "player.out", "amp.in2")
  reason = Reason.port_taken(Rivals { cables: ["games"] })
  expect plan.send(1, rival) == :held(Held { alternative: 1, reason })
  expect plan.alternatives[1] == Alternative { proposal: rival, reason, revision: 3 }
  expect plan.wiring.cables["short"] == cable("player.out", "amp.in1")
}

test "two people who make the same edit don't conflict" {
  var plan = theater_plan()
  for proposal in [
    connect("games", "console.out", "amp.in2"),
    disconnect("long"),
    remove_device("tv"),
  ] {
    expect plan.send(1, proposal) is :applied(_) and plan.send(1, proposal) is :unchanged
  }
}

test "an edit is held if it would disturb something that its author hadn't seen" {
  proposal = each(
    disconnect("short"),
    connect("short", "console.out", "tv.in2"),
    remove_device("amp"),
    replace_device("amp", receiver("in1")),
    replace_device("console", receiver("in1")),
    remove_device("console"),
  )

  var plan = theater_plan()
  _ = plan.send(1, connect("short", "player.out", "amp.in2"))
  _ = plan.send(2, replace_device("console", Device { outputs: samples.ports("out") }))
  expect plan.send(1, proposal).reason() == :changed_since_base
  expect plan.send(3, proposal) is :applied(_)
}

test "moving a cable doesn't undo its removal by someone else" {
  var plan = theater_plan()
  _ = plan.send(1, disconnect("short"))
  expect plan.send(1, connect("short", "player.out", "amp.in2")).reason() == :changed_since_base
}

test "a removal still counts once the plan has forgotten its name" {
  var plan = theater_plan()
  _ = plan.send(1, disconnect("short"))
  for round in 0..max_stamps / 500 {
    names = List.filled_by(500, number => "spare {round} {number}")
    for batch in [
      names.map(name => add_device(name, Device {})),
      names.map(name => remove_device(name)),
    ] {
      _ = plan.merge(Change { id: "change", base: plan.revision, edits: batch })
    }
  }

  expect plan.changed_at.revisions.size < max_stamps
  again = connect("short", "player.out", "amp.in2")
  expect plan.send(1, again).reason() == :changed_since_base
  expect plan.send(plan.revision, again) is :applied(_)
}

test "an activity that someone else has changed isn't overwritten or removed unseen" {
  var plan = theater_plan()
  silent = Activity { signals: [samples.signal("player", "tv", "vista")] }
  expect plan.send(1, samples.save_activity("movie", silent)) is :applied(_)
  proposal = each(
    samples.save_activity("movie", samples.movie()),
    Edit.remove_activity(edits.Named { name: "movie" }),
  )
  expect plan.send(1, proposal).reason() == :changed_since_base
    and plan.activities["movie"] == silent
  expect plan.choose(3, 1) is :applied(_) and plan.activities.get("movie") != silent
}

test "a replacement is merged with a new cable that it has the same port for" {
  var plan = theater_plan()
  _ = plan.send(1, connect("games", "console.out", "amp.in2"))
  expect plan.send(1, replace_device("amp", receiver("in1 in2"))) == :applied(Applied {})
}

test "a cable for a port that has gone is kept as an alternative" {
  var plan = theater_plan()
  _ = plan.send(1, replace_device("amp", receiver("in1")))
  expect plan.send(1, connect("games", "console.out", "amp.in2")).reason()
    is some(:no_such_input(_))
}

test "a device isn't added twice, or replaced if it isn't there" {
  var plan = theater_plan()
  expect plan.send(1, add_device("amp", receiver("a"))).reason() == :name_taken
  expect plan.send(1, replace_device("vcr", receiver("a"))).reason() == :no_such_device
}

test "a change can swap two cables, since its edits don't conflict with each other" {
  var plan = theater_plan()
  _ = plan.send(1, connect("games", "console.out", "amp.in2"))
  swap_ports = [
    disconnect("short"),
    connect("games", "console.out", "amp.in1"),
    connect("short", "player.out", "amp.in2"),
  ]

  expect plan.merge(Change { id: "swap", base: 2, edits: copy swap_ports }).edits
    .all(it => it is :applied(_))
}

test "a replacement reports the cables that it moved, and keeps the unmatched as alternatives" {
  var plan = theater_plan()
  expect plan.send(1, replace_device("amp", receiver("a", ""))) == :applied(Applied {
    moved: Map.of_pairs([("short", cable("player.out", "amp.a"))]),
    unplugged: [Unplugged { name: "long", cable: cable("amp.out", "tv.in1"), alternative: 1 }],
  })

  expect plan.alternatives[1].proposal == connect("long", "amp.out", "tv.in1")
}

// ## A replacement's ports

test "ports don't move a cable to another zone, but a connection in the same change can" {
  var plan = theater_plan()
  amp = samples.zoned(receiver("in1", "main z2"), [("patio", samples.zone("z2"))])
  rewiring = [
    replace_device("amp", amp, listed(outputs: "out:z2")),
    connect("long", "amp.z2", "tv.in1"),
  ]
  merged = plan.merge(Change { id: "patio", base: 1, edits: copy rewiring })
  expect merged.edits[0] is :applied(applied) and applied.unplugged.map(it => it.name) == ["long"]
  expect plan.alternatives[1].reason == :unmatched
  expect plan.wiring.cables["long"] == cable("amp.z2", "tv.in1")
}

test "ports can't move a cable that their author hadn't seen, or take its port" {
  var plan = theater_plan()
  _ = plan.send(1, connect("games", "console.out", "amp.in2"))
  amp = plan.wiring.devices["amp"]
  proposal = replace_device("amp", amp, listed(each("in2:in1", "in2:in3", "in1:in2")))
  expect plan.send(1, proposal).reason() == :changed_since_base
  expect plan.send(2, proposal) is :applied(_)
}

test "ports that leave an unseen cable where it is are merged" {
  var plan = theater_plan()
  _ = plan.send(1, connect("fiber", "console.digital", "amp.in3"))
  entries = listed(each("in3:in3", "in2:in3", "in1:in3"))
  expect plan.send(1, replace_device("amp", receiver("a in3:optical"), entries)) is :applied(_)
  expect plan.wiring.cables["fiber"] == cable("console.digital", "amp.in3")
}

test "ports that would move a cable are held if someone has since put in the very same device" {
  var plan = theater_plan()
  _ = plan.send(1, replace_device("amp", receiver("in1 a")))
  proposal = replace_device("amp", receiver("in1 a"), listed("in1:a"))
  expect plan.send(1, proposal).reason() == :changed_since_base
  expect plan.send(2, proposal) is :applied(_)
  expect plan.send(1, proposal) is :unchanged
}

// The amp has `short` in "in1" and `games` in "in2" at revision 2.
fn plan_with_games() -> Plan {
  var plan = theater_plan()
  _ = plan.send(1, connect("games", "console.out", "amp.in2"))
  plan
}

fn inputs_swapped(model: Str = "") -> Edit {
  amp = Device { ..samples.theater().devices["amp"], model }
  replace_device("amp", amp, listed("in1:in2 in2:in1"))
}

test "two people who swap the same cables don't swap them back, even by accepting" {
  var plan = plan_with_games()
  expect plan.send(2, inputs_swapped("Mark I")) is :applied(_)
  expect plan.send(2, inputs_swapped("Mark I")) is :unchanged
  expect plan.send(2, inputs_swapped("Mark II")).reason() == :changed_since_base
  expect plan.choose(5, 1) == :applied(Applied { displaced: 2 })
  expect plan.wiring.cables["games"].to.port == "in1"
}

test "an entry whose cable has left doesn't take a cable that another entry means" {
  var plan = plan_with_games()
  _ = plan.send_all(2, [disconnect("short"), connect("games", "console.out", "amp.in1")])
  _ = plan.send(2, replace_device("amp", receiver("a b c"), listed("in1:b in2:c")))
  expect plan.choose(4, 1) is :applied(_) and plan.wiring.cables["games"].to.port == "c"
}

// ## Ports from a base that's too old

// Changes a bulky device until the plan no longer knows how it was wired at revision 2.
fn Plan.forget_revision_2(edit self) {
  long = samples.formats(List.filled_by(64, number => number.zero_pad(64)).join(" "))
  while @past.wiring_at(2, @wiring) is not none {
    _ = @send(@revision, add_device("bulky", Device { sends: long, accepts: long, passes: long }))
    _ = @send(@revision, remove_device("bulky"))
  }
}

test "ports from a base that's too old are held, and accepting them goes by where the cables are" {
  var plan = plan_with_games()
  _ = plan.send(2, inputs_swapped())
  plan.forget_revision_2()

  // By where the cables are, the second would be unchanged.
  in_place = replace_device("amp", plan.wiring.devices["amp"], listed("in1:in1"))
  expect plan.send(2, inputs_swapped()).reason() == :changed_since_base
  expect plan.send(2, in_place).reason() == :changed_since_base
  expect plan.choose(plan.revision, 1) is :applied(_)
  expect plan.wiring.cables["games"].to.port == "in2"
}

test "no base is too old for ports if the device's cables haven't moved since" {
  var plan = plan_with_games()
  _ = plan.send_all(2, [add_device("vcr", receiver("in")), connect("tape", "vcr.out", "tv.in2")])
  plan.forget_revision_2()
  outcomes = plan.send_all(2, [inputs_swapped(), inputs_swapped()])
  expect outcomes[0] is :applied(_) and plan.wiring.cables["games"].to.port == "in1"

  // For all that the plan knows, `tape` was in the amp, and changed what the first swap did.
  expect outcomes[1].reason() == :changed_since_base
}

test "a base is never too old if no cable has changed since" {
  var plan = plan_with_games()
  plan.forget_revision_2()
  expect plan.send_all(2, [inputs_swapped(), inputs_swapped()]) is [:applied(_), :applied(_)]
}

test "a held replacement still means the same cables once its base is too old" {
  var plan = plan_with_games()
  _ = plan.send(2, inputs_swapped("Mark I"))
  _ = plan.send(2, inputs_swapped("Mark II"))
  plan.forget_revision_2()
  expect plan.choose(plan.revision, 1) == :applied(Applied { displaced: 2 })
}

// ## Alternatives

test "accepting a connection turns its rivals into alternatives, so the choice can be undone" {
  var plan = theater_plan()
  _ = plan.send(1, connect("direct", "player.out", "tv.in1"))
  expect plan.choose(2, 1) is :applied(applied)
    and applied.unplugged.map(it => (copy it.name, it.alternative)) == [("short", 2), ("long", 3)]
  expect plan.wiring.cables.keys() == ["direct"] and plan.alternatives.keys() == [2, 3]

  _ = plan.merge(Change { id: "undo", base: 3, accept: [2, 3] })
  expect plan.wiring == theater_plan().wiring
  expect plan.alternatives.values().map(it => it.reason) == [:displaced]
}

test "accepting a cable keeps the other cable that was given its name" {
  var plan = theater_plan()
  _ = plan.send(1, connect("new", "console.out", "amp.in2"))
  _ = plan.send(1, connect("new", "player.digital", "amp.in3"))
  expect plan.choose(3, 1) is :applied(_)
  expect plan.alternatives[2].proposal == connect("new", "console.out", "amp.in2")
}

test "an alternative stays one if it doesn't fit, or would displace a cable that wasn't seen" {
  var plan = theater_plan()
  _ = plan.send(1, connect("misfit", "player.out", "amp.in3"))
  _ = plan.send(1, connect("games", "console.out", "amp.in1"))
  _ = plan.send(1, connect("late", "console.out", "tv.in2"))
  cables = copy plan.wiring.cables
  expect plan.choose(4, 1).reason() is some(:different_connectors(_))
  expect plan.choose(3, 2).reason() == :changed_since_base
  expect plan.wiring.cables == cables and plan.alternatives.keys() == [1, 2]
}

test "accepting a device whose name is taken replaces the one that has it" {
  var plan = theater_plan()
  _ = plan.send(1, add_device("amp", receiver("in1", "")))
  expect plan.choose(2, 1) is :applied(applied) and applied.unplugged.size == 1
  expect plan.wiring.devices["amp"] == receiver("in1", "")
}

test "of two boxes that one change accepts under a name, the first is kept as well" {
  var plan = theater_plan()
  boxes = [add_device("amp", receiver("in1")), add_device("amp", receiver("in1 in2"))]
  _ = plan.send_all(1, boxes)
  _ = plan.merge(Change { id: "both", base: 2, accept: [1, 2] })
  expect plan.wiring.devices["amp"] == receiver("in1 in2")
  expect plan.alternatives.values().map(it => it.proposal)
    == [add_device("amp", samples.theater().devices["amp"]), boxes[0]]
}

test "only an alternative that's there, and was seen, can be accepted or discarded" {
  var plan = theater_plan()
  _ = plan.send(1, connect("games", "console.out", "amp.in1"))
  _ = plan.merge(Change { id: "blind", base: 1, discard: [1] })
  expect plan.choose(1, 1) is :no_such_alternative and plan.alternatives.has(1)
  _ = plan.merge(Change { id: "tidy", base: 2, discard: [1, 99] })
  expect plan.alternatives.is_empty() and plan.choose(2, 1) is :no_such_alternative
}

// ## Cables to a device that's held

fn held_for(device: Name) -> Reason { :device_held(AtDevice { device }) }

test "a held device is a cable's first reason, and the one that it leaves is named" {
  var plan = theater_plan()
  _ = plan.send(1, disconnect("long"))
  outcomes = plan.send_all(1, [
    add_device("tv", receiver("in1")),
    add_device("amp", receiver("in1")),
    replace_device("vcr", receiver("in1")),
    connect("long", "amp.out", "tv.in1"),        // It has changed since the base.
    connect("games", "console.out", "amp.in1"),  // Its port is taken.
    connect("tape", "vcr.out", "console.in"),    // Its ports don't exist.
  ])

  expect outcomes[3..].map(it => it.reason()) == [held_for("amp"), held_for("amp"), held_for("vcr")]
}

test "a held device holds only the later cables of its own change that aren't laid already" {
  var plan = theater_plan()
  outcomes = plan.send_all(1, [
    connect("games", "console.out", "amp.in2"),
    add_device("amp", receiver("in1")),
    connect("short", "player.out", "amp.in1"),
    disconnect("long"),
    connect("games", "console.out", "tv.in2"),
  ])

  expect outcomes is [:applied(_), :held(_), :unchanged, :applied(_), :applied(_)]
  expect plan.send(2, connect("long", "amp.out", "tv.in1")) is :applied(_)
}

test "a device that isn't accepted holds its change's edits, until it's asked for as it is" {
  var plan = theater_plan()
  _ = plan.send(1, add_device("amp", receiver("in1")))
  _ = plan.send(2, replace_device("amp", receiver("in1 in2")))
  games = connect("games", "console.out", "amp.in2")
  proposals = [games, add_device("amp", receiver("in1 in2")), games]
  outcomes = plan.merge(Change { id: "change", base: 2, accept: [1], edits: copy proposals }).edits
  expect outcomes[0].reason() == held_for("amp") and outcomes[1..] is [:unchanged, :applied(_)]
}

// ## Pinned answers

// The slow model ignores reasons and the order of cables, and changes along with the rules. This
// pins whole receipts and plans, by a hash of what the last build without `ports` answered.
test "replacements that list no ports are answered exactly as they were before they could" {
  var rng = random.new(1), answers = ""
  for _ in 0..100 {
    var plan = Plan.empty()
    _ = plan.merge(Change { id: "first", base: 0, edits: random_edits.four_devices() })
    for _ in 0..12 {
      change = Change {
        id: "next",
        base: max(plan.revision - rng.below(2), 1),
        accept: plan.alternatives.keys().filter(_ => rng.below(4) == 0),
        edits: List.filled_by(rng.below(6), _ => random_edits.draw_without_ports(edit rng)),
      }

      (after, given) = receipt.work_out(plan, change)
      answers.add(json.encode(change) + json.encode(given))
      plan = after

      // A displaced device is accepted as it was then if it was saved then, without its cables.
      for id in plan.alternatives.keys() { plan.alternatives[id].places = Places {} }
    }

    answers.add(json.encode(receipt.contents_of(plan)))
  }

  for kind in [`"moved":{"`, "unmatched", "unchanged", "changed_since_base", "displaced"] {
    expect answers.count(kind) > 20
  }

  expect codec.hex(sha256.sha256(answers))
    == "543f1ecc2602f9a8d3719bb3d1293e5aaf3ae88b337182c7f2cdb5d49c5da78e"
}
