// Has several people send random changes from old revisions, and checks each merge against
// snapshots of the plan. It knows nothing of the stamps by which the plan tells what was seen.
import random
import ./activity { Activity }
import ./edits { Applied, Change, Edit, NamedCable, Outcome }
import ./plan { Plan }
import ./random_edits
import ./samples
import ./wiring { Cable, Device, Name }

// Whether `part` of the plan was the same in every revision that the author missed.
fn was_seen<T: Equal>(missed: [Plan], part: fn(Plan) -> T) -> Bool {
  missed.all(snapshot => part(snapshot) == part(missed[0]))
}

fn is_in_plan(plan: Plan, proposal: Edit) -> Bool {
  match proposal {
    :add_device(it) => plan.wiring.devices.get(it.name) == it.device
    :replace_device(it) => plan.wiring.devices.get(it.name) == it.device
    :remove_device(it) => not plan.wiring.devices.has(it.name)
    :connect(it) => plan.wiring.cables.get(it.name) == it.cable
    :disconnect(it) => not plan.wiring.cables.has(it.name)
    :save_activity(it) => plan.activities.get(it.name) == it.activity
    :remove_activity(it) => not plan.activities.has(it.name)
  }
}

// `missed` runs from the author's base to the revision before `after`.
fn check_merge(missed: [Plan], after: Plan, proposal: Edit, outcome: Outcome) {
  before = missed[missed.size - 1]
  if outcome is :held(held) {
    expect after.alternatives[held.alternative].proposal == proposal
    expect after.wiring == before.wiring and after.activities == before.activities
    expect missed.size > 1 or held.reason is not :changed_since_base
  } else {
    expect is_in_plan(after, proposal)
  }

  // Nothing that the author hadn't seen has changed.
  for name in random_edits.names {
    expect was_seen(missed, plan => parts_named(plan, name))
      or parts_named(after, name) == parts_named(before, name)
  }

  // A cable only leaves the plan if it was told to, or is kept as an alternative.
  for name, cable in before.wiring.cables {
    if after.wiring.cables.has(name) or proposal == samples.disconnect(name) { continue }
    expect outcome is :applied(applied)
      and applied.unplugged.first_where(it => it.name == name) is some(unplugged)
      and after.alternatives[unplugged.alternative].proposal == :connect(NamedCable { name, cable })
  }
}

fn parts_named(plan: Plan, name: Name) -> (Device?, Cable?, Activity?) {
  (plan.wiring.devices.get(name), plan.wiring.cables.get(name), plan.activities.get(name))
}

test "no merge loses an edit, or overwrites what its author hadn't seen" (seed: u64) {
  var rng = random.new(seed), plan = Plan.empty()
  _ = plan.merge(Change { id: "first", base: 0, edits: random_edits.four_devices() })

  var snapshots: List<Plan> = [Plan.empty(), copy plan]
  for _ in 0..40 {
    base = max(plan.revision - rng.below(4), 0)
    seen = snapshots[base].alternatives.keys().filter(id => plan.alternatives.has(id))
    if rng.below(4) == 0 and seen.last() is some(id) {
      proposal = copy plan.alternatives[id].proposal
      merged = plan.merge(Change { id: "choice", base, accept: [id] })
      check_merge(snapshots[base..], plan, proposal, merged.accepted[0])
    } else {
      proposal = random_edits.draw(edit rng)
      merged = plan.merge(Change { id: "edit", base, edits: [proposal] })
      check_merge(snapshots[base..], plan, proposal, merged.edits[0])
    }

    snapshots.push(plan)
  }
}

test "a change that missed no rewiring is merged as if it had missed nothing" (seed: u64) {
  var rng = random.new(seed), plan = Plan.empty()
  _ = plan.merge(Change { id: "first", base: 0, edits: random_edits.wired_receiver() })
  for _ in 0..15 {
    change = Change {
      id: "next",
      base: plan.revision,
      accept: plan.alternatives.keys().filter(_ => rng.below(4) == 0),
      edits: List.filled_by(rng.below(8), _ => random_edits.draw_rewiring(edit rng)),
    }

    _ = plan.merge(Change { id: "missed", base: plan.revision })
    var online = copy plan
    expect plan.merge(change) == online.merge(Change { ..change, base: change.base + 1 })
    expect plan.wiring == online.wiring and plan.alternatives == online.alternatives
  }
}

test "accepting a rival and then what it displaced leaves each cable where it began" (seed: u64) {
  var rng = random.new(seed), plan = Plan.empty()
  _ = plan.merge(Change { id: "first", base: 0, edits: random_edits.wired_receiver() })
  for _ in 0..6 {
    proposals = List.filled_by(3, _ => random_edits.draw_rewiring(edit rng))
    _ = plan.merge(Change { id: "next", base: 1 + rng.below(plan.revision), edits: proposals })
  }

  for id, _ in plan.alternatives {
    var tried = copy plan
    rival = tried.merge(Change { id: "rival", base: tried.revision, accept: [id] })
    :applied(Applied { displaced: some(mine), .. }) = rival.accepted[0] else continue
    stayed = plan.wiring.cables.filter((name, _) => tried.wiring.cables.has(name))
    _ = tried.merge(Change { id: "mine", base: tried.revision, accept: [mine] })
    expect tried.wiring.cables == stayed and tried.wiring.devices == plan.wiring.devices
  }
}
