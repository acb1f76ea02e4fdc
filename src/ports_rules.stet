// What a merge promises of a replacement's `ports`, and the steps toward that. None of this runs.
//
// A port or its cable is "listed" if `ports` names it. A cable's "place" is the port that it's
// meant for, as in `Places`. The `moved_` functions give the whole cable as it would be in that
// port. They are apart from the lookups in replacement.stet and sight.stet, which they check.
part of plan

// ## The promise

// Whether each step that was made left the cables where it meant them to go.
spec fn heeds_listed_ports(was: Plan, now: Plan, change: Change, outcomes: [Outcome]) -> Bool {
  every step, outcome in outcomes {
    if is_made(outcome) { heeds_step(was, now, change, outcomes, step, outcome) }
  }
}

// Whether each cable is where a step meant it to go, or is reported as unplugged, unless another
// step has dealt with it.
spec fn heeds_step(
  was: Plan,
  now: Plan,
  change: Change,
  outcomes: [Outcome],
  step: Int,
  outcome: Outcome,
) -> Bool {
  every name, cable in was.wiring.cables {
    if moved_by_step(was, change, step, name, cable) is some(moved) {
      now.meets(:connect(NamedCable { name, cable: moved }))
        or unplugs(outcome, name)
        or is_rewired(was, change, outcomes, step, name, cable, moved)
        or is_seen_anew(was, change, outcomes, step, name)
    }
  }
}

// Where a step means one of the plan's cables to go. An edit goes by where the cable was at its
// base. An alternative goes by its places, or by where the cable is if it has none.
spec fn moved_by_step(was: Plan, change: Change, step: Int, name: Name, cable: Cable) -> Cable? {
  proposal = try asked_at(was, change, step)
  if change.accept.get(step) is some(id) {
    places = try was.alternatives.get(id)?.places
    if places.inputs.is_empty() and places.outputs.is_empty() {
      return moved_as_seen(proposal, cable, cable)
    }

    moved_to_its_place(proposal, places, name, cable)
  } else if change.base == was.revision {
    moved_as_seen(proposal, cable, cable)
  } else {
    moved_as_seen(proposal, try earlier_wiring(was, change)?.cables.get(name), cable)
  }
}

// The cable in the port that's named for the one that it was seen in, if it's still on that side.
spec fn moved_as_seen(proposal: Edit, seen: Cable, cable: Cable) -> Cable? {
  :replace_device(Replacement { name, ports: some(listed), .. }) = proposal else return none
  if seen.from.device == name and cable.from.device == name {
    Cable { ..cable, from: End { device: name, port: try listed.outputs.get(seen.from.port) } }
  } else if seen.to.device == name and cable.to.device == name {
    Cable { ..cable, to: End { device: name, port: try listed.inputs.get(seen.to.port) } }
  } else {
    none
  }
}

// The cable in the port that `places` has for it, if it's on that side of the edit's device.
spec fn moved_to_its_place(proposal: Edit, places: Places, name: Name, cable: Cable) -> Cable? {
  if proposal is :replace_device(Replacement { ports: none, .. }) { return none }
  device = try device_asked_by(proposal)
  if cable.from.device == device {
    Cable { ..cable, from: End { device, port: try places.outputs.get(name) } }
  } else if cable.to.device == device {
    Cable { ..cable, to: End { device, port: try places.inputs.get(name) } }
  } else {
    none
  }
}

// The wiring at a change's base, if that's an earlier revision that the plan remembers.
spec fn earlier_wiring(was: Plan, change: Change) -> Wiring? {
  if was.sight_for(change) is :earlier(wiring) { wiring } else { none }
}

spec fn unplugs(outcome: Outcome, name: Name) -> Bool {
  outcome is :applied(applied) and any it in applied.unplugged { it.name == name }
}

// Whether a step other than `own` was applied that bears on the cable, as it was or as it's
// `moved`.
spec fn is_rewired(
  was: Plan,
  change: Change,
  outcomes: [Outcome],
  own: Int,
  name: Name,
  cable: Cable,
  moved: Cable,
) -> Bool {
  any step, outcome in outcomes {
    step != own
      and outcome is :applied(_)
      and asked_at(was, change, step) is some(other)
      and may_undo(other, :connect(NamedCable {
        name,
        cable: if step < own { cable } else { moved },
      }))
  }
}

// Whether a step before `own` was made that bears on the cable as it was at such a base.
spec fn is_seen_anew(was: Plan, change: Change, outcomes: [Outcome], own: Int, name: Name) -> Bool {
  earlier_wiring(was, change)?.cables.get(name) is some(cable) and any step, outcome in outcomes {
    step < own
      and is_made(outcome)
      and asked_at(was, change, step) is some(other)
      and may_undo(other, :connect(NamedCable { name, cable }))
  }
}

// ## First, a merge keeps track of what its author sees

// Whether `seen` has the cables of the change's base, apart from those.
spec fn sees_base(was: Plan, change: Change, outcomes: [Outcome], seen: Sight) -> Bool {
  (change.base != was.revision or seen is :latest)
    and if earlier_wiring(was, change) is some(base) {
      seen is :earlier(wiring) and every name, cable in base.cables {
        identical(wiring.cables.get(name), some(cable))
          or is_seen_anew(was, change, outcomes, outcomes.size, name)
      }
    }
}

// Whether the author still sees each cable as they did, unless a step that bears on it was made.
pub spec fn keeps_sight(then: Sight, now: Sight, made: Edit?) -> Bool {
  match then {
    :latest => now is :latest
    :earlier(was) => now is :earlier(wiring) and every name, cable in was.cables {
      identical(wiring.cables.get(name), some(cable))
        or (made is some(step) and may_undo(step, :connect(NamedCable { name, cable })))
    }
    :forgotten(_) => true
  }
}

spec fn if_made(asked: Edit?, outcome: Outcome) -> Edit? {
  if is_made(outcome) { asked } else { none }
}

// ## Second, an edit's `ports` become a place for each cable that its author saw

// Whether `places` has the port that's named for each cable that was seen, wherever that may go.
pub spec fn are_seen_places(proposal: Edit, seen: Wiring, places: Places) -> Bool {
  every name, saw in seen.cables {
    every cable: Cable {
      identical(
        moved_to_its_place(proposal, places, name, cable),
        moved_as_seen(proposal, saw, cable),
      )
    }
  }
}

// ## Third, the places become `ports` again, for where the cables are now

// Where an edit means a cable to go: to its own place, or else as the entry for the port that it's
// in says, unless that entry has a cable of its own.
pub spec fn moved_as_meant(
  wiring: Wiring,
  proposal: Edit,
  places: Places,
  name: Name,
  cable: Cable,
) -> Cable? {
  if moved_to_its_place(proposal, places, name, cable) is some(own) { return own }
  moved = try moved_as_seen(proposal, cable, cable)
  is_taken = any other_name, other in wiring.cables {
    moved_to_its_place(proposal, places, other_name, other) is some(it) and it.shares_a_port(moved)
  }

  if is_taken { none } else { moved }
}

// Whether `meant` asks for the same thing, and its `ports` name each of those places.
pub spec fn is_as_meant(wiring: Wiring, proposal: Edit, places: Places, meant: Edit) -> Bool {
  asks_the_same(proposal, meant) and every name, cable in wiring.cables {
    if moved_as_meant(wiring, proposal, places, name, cable) is some(moved) {
      identical(moved_as_seen(meant, cable, cable), some(moved))
    }
  }
}

spec fn asks_the_same(proposal: Edit, meant: Edit) -> Bool {
  identical(meant, proposal)
    or (proposal is :add_device(NamedDevice { name, device })
        | :replace_device(Replacement { name, device, .. })
      and meant is :replace_device(it)
      and it.name == name
      and identical(it.device, device))
}

// ## Last, the step moves the cables

// Whether one step leaves each cable where it's meant to go, or else unplugs it and says so. With
// no places, that's where the edit's own `ports` say.
spec fn follows_places(
  was: Plan,
  now: Plan,
  proposal: Edit,
  places: Places,
  outcome: Outcome,
) -> Bool {
  if is_made(outcome) {
    every name, cable in was.wiring.cables {
      if moved_as_meant(was.wiring, proposal, places, name, cable) is some(moved) {
        if now.wiring.cables.get(name) is some(found) {
          identical(found, moved)
        } else {
          unplugs(outcome, name)
        }
      }
    }
  }
}

// The same, with the places that a step has: an alternative's own, or those that an edit's author
// sees.
spec fn follows_places_at(
  was: Plan,
  then: Plan,
  now: Plan,
  change: Change,
  step: Int,
  seen: Sight,
  outcome: Outcome,
) -> Bool {
  if change.accept.get(step) is some(id) {
    if was.alternatives.get(id) is some(it) {
      follows_places(then, now, it.proposal, it.places, outcome)
    }
  } else {
    asked_at(was, change, step) is some(proposal)
      and if seen.places_for(proposal, then.wiring) is some(places) {
        follows_places(then, now, proposal, places, outcome)
      } else {
        not is_made(outcome)
      }
  }
}

proof fn step_heeds_listed_ports(
  was: Plan,
  then: Plan,
  now: Plan,
  change: Change,
  outcomes: [Outcome],
  outcome: Outcome,
  seen: Sight,
) {
  require is_true_outcome(then, now, asked_at(was, change, outcomes.size), outcome)
  require follows_places_at(was, then, now, change, outcomes.size, seen, outcome)
  require sees_base(was, change, outcomes, seen)
  require makes_what_it_reports(was, then, change, outcomes)
  require heeds_listed_ports(was, then, change, outcomes)
  claim heeds_listed_ports(was, now, change, outcomes + [outcome])

  prove every step, earlier in outcomes {
    if is_made(earlier) {
      heeds_step(was, now, change, outcomes + [outcome], step, earlier)
    }
  }

  prove every name, cable in was.wiring.cables {
    was.meets(:connect(NamedCable { name, cable }))
      and lasts(was, then, change, outcomes, 0, :connect(NamedCable { name, cable }))
  }

  prove every name, cable in was.wiring.cables {
    if is_made(outcome) and moved_by_step(was, change, outcomes.size, name, cable) is some(moved) {
      if then.meets(:connect(NamedCable { name, cable })) {
        now.meets(:connect(NamedCable { name, cable: moved }))
          or unplugs(outcome, name)
          or is_seen_anew(was, change, outcomes, outcomes.size, name)
      } else {
        is_rewired(was, change, outcomes + [outcome], outcomes.size, name, cable, moved)
      }
    }
  }
}
