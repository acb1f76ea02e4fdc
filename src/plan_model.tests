// Has several people send random changes from old revisions, and checks each merge against
// snapshots of the plan. It knows nothing of the stamps by which the plan tells what was seen.
import random
import ./activity { Activity }
import ./edits { Change, Edit, Named, NamedCable, Outcome }
import ./plan { Plan }
import ./samples
import ./wiring { Cable, Device, Name }

fn any_of(edit rng: random.Rng, names: [Name]) -> Name { names[rng.below(names.size)] }

fn random_edit(edit rng: random.Rng) -> Edit {
  (device, other) = (any_of(edit rng, ["a", "b"]), any_of(edit rng, ["c", "d"]))
  either = any_of(edit rng, [device, other])
  ports = any_of(edit rng, ["1 2", "1 2", "2 3", "1", "1:optical 2"])
  (from, to) = (any_of(edit rng, ["1", "2"]), any_of(edit rng, ["1", "2"]))
  cable = any_of(edit rng, ["red", "green", "blue", "white"])
  match rng.below(12) {
    0 => samples.add_device(either, samples.receiver(ports, ports))
    1 | 2 => samples.replace_device(either, samples.receiver(ports, ports))
    3 => samples.remove_device(either)
    4 => samples.disconnect(cable)
    5 => samples.save_activity("movie", Activity {
      signals: [samples.signal(device, other, "vista")],
    })
    6 => :remove_activity(Named { name: "movie" })
    else => samples.connect(cable, "{device}.{from}", "{other}.{to}")
  }
}

// Whether `part` of the plan was the same in every revision that the author missed.
fn was_seen<T: Equal>(missed: [Plan], part: fn(Plan) -> T) -> Bool {
  missed.all(snapshot => part(snapshot) == part(missed[0]))
}

fn is_in_plan(plan: Plan, proposal: Edit) -> Bool {
  match proposal {
    :add_device(it) | :replace_device(it) => plan.wiring.devices.get(it.name) == it.device
    :remove_device(it) => not plan.wiring.devices.has(it.name)
    :connect(it) => plan.wiring.cables.get(it.name) == it.cable
    :disconnect(it) => not plan.wiring.cables.has(it.name)
    :save_activity(it) => plan.activities.get(it.name) == it.activity
    :remove_activity(it) => not plan.activities.has(it.name)
  }
}

// `missed` runs from the author's base to the revision before `after`.
fn check_merge(missed: [Plan], after: Plan, proposal: Edit, outcome: Outcome) {
  before = missed[missed.size - 1]
  if outcome is :held(held) {
    expect after.alternatives[held.alternative].proposal == proposal
    expect after.wiring == before.wiring and after.activities == before.activities
    expect missed.size > 1 or held.reason is not :changed_since_base
  } else {
    expect is_in_plan(after, proposal)
  }

  // Nothing that the author hadn't seen has changed.
  for name in ["a", "b", "c", "d", "red", "green", "blue", "white", "movie"] {
    expect was_seen(missed, plan => parts_named(plan, name))
      or parts_named(after, name) == parts_named(before, name)
  }

  // A cable only leaves the plan if it was told to, or is kept as an alternative.
  for name, cable in before.wiring.cables {
    if after.wiring.cables.has(name) or proposal == samples.disconnect(name) { continue }
    expect outcome is :applied(applied)
      and applied.unplugged.first_where(it => it.name == name) is some(listed)
      and after.alternatives[listed.alternative].proposal == :connect(NamedCable { name, cable })
  }
}

fn parts_named(plan: Plan, name: Name) -> (Device?, Cable?, Activity?) {
  (plan.wiring.devices.get(name), plan.wiring.cables.get(name), plan.activities.get(name))
}

test "no merge loses an edit, or overwrites what its author hadn't seen" (seed: u64) {
  var rng = random.new(seed), plan = Plan.empty()
  devices =
    ["a", "b", "c", "d"].map(name => samples.add_device(name, samples.receiver("1 2", "1 2")))
  _ = plan.merge(Change { id: "first", base: 0, edits: devices })

  var snapshots: List<Plan> = [Plan.empty(), copy plan]
  for _ in 0..40 {
    base = max(plan.revision - rng.below(4), 0)
    seen = snapshots[base].alternatives.keys().filter(id => plan.alternatives.has(id))
    if rng.below(4) == 0 and seen.last() is some(id) {
      proposal = copy plan.alternatives[id].proposal
      merged = plan.merge(Change { id: "choice", base, accept: [id] })
      check_merge(snapshots[base..], plan, proposal, merged.accepted[0])
    } else {
      proposal = random_edit(edit rng)
      merged = plan.merge(Change { id: "edit", base, edits: [proposal] })
      check_merge(snapshots[base..], plan, proposal, merged.edits[0])
    }

    snapshots.push(plan)
  }
}
