// The terms in which a merge's claims are stated. None of this runs.
part of plan

// All that's claimed of a merge and its outcomes.
pub spec fn is_faithful_merge(
  was: Plan,
  now: Plan,
  change: Change,
  accepted: [Outcome],
  edited: [Outcome],
) -> Bool {
  accepted.size == change.accept.size
    and edited.size == change.edits.size
    and marks_changes(was, now)
    and keeps_rules(was, now, change, accepted, edited)
}

// The parts of that which hold after every step. The sections below define each, apart from
// `heeds_listed_ports`, which is in ports_rules.stet.
spec fn keeps_rules(
  was: Plan,
  now: Plan,
  change: Change,
  accepted: [Outcome],
  edited: [Outcome],
) -> Bool {
  now.revision == was.revision + 1
    and keeps_unseen(was, now, change.base)
    and holds_the_rest(now, change, edited)
    and settles_only_chosen(was, now, change, accepted)
    and makes_what_it_reports(was, now, change, accepted + edited)
    and loses_no_cable(was, now, change, accepted + edited)
    and holds_unplugged_cables(now, accepted + edited)
    and heeds_listed_ports(was, now, change, accepted + edited)
    and lays_none_to_held_devices(was, change, accepted + edited)
    and loses_no_rival(was, now, change, accepted + edited)
}

// ## From one step to the next
// A lemma whose name begins with `step_` shows that one more step keeps the rule that it names.
// `was` is the plan before the change, and `then` and `now` are from before and after the step.

// What holds between the steps of a merge: the rules, and what the next step needs to keep them.
spec fn is_under_way(
  was: Plan,
  now: Plan,
  change: Change,
  accepted: [Outcome],
  edited: [Outcome],
  author: Author,
) -> Bool {
  keeps_rules(was, now, change, accepted, edited)
    and identical(now.changed_at, was.changed_at)
    and adds_only_new_ids(was, now)
    and sees_base(was, change, accepted + edited, author.seen)
    and knows_held_devices(was, change, accepted + edited, author.held_devices)
}

// What's claimed of an edit and an acceptance alike.
spec fn is_true_step(
  then: Plan,
  now: Plan,
  author_then: Author,
  author_now: Author,
  asked: Edit?,
  base: Size,
  outcome: Outcome,
) -> Bool {
  is_same_merge(then, now)
    and keeps_unseen(then, now, base)
    and is_true_outcome(then, now, asked, outcome)
    and reports_unplugged(then, now, asked, outcome)
    and avoids(author_then.held_devices, asked, outcome)
    and keeps_up(author_then, author_now, asked, outcome)
}

// Whether what's known of the author has kept up with one step.
spec fn keeps_up(then: Author, now: Author, asked: Edit?, outcome: Outcome) -> Bool {
  keeps_sight(then.seen, now.seen, if_made(asked, outcome))
    and notes_attempt(then.held_devices, now.held_devices, asked, outcome)
}

// All that's claimed of each way to make an edit, whose cables have these places.
spec fn is_true_attempt(
  was: Plan,
  now: Plan,
  proposal: Edit,
  places: Places,
  base: Size,
  attempt: Attempt,
) -> Bool {
  is_same_merge(was, now)
    and keeps_unseen(was, now, base)
    and keeps_alternatives(was, now)
    and if attempt is :made(outcome) {
      is_made(outcome)
        and is_true_outcome(was, now, proposal, outcome)
        and reports_unplugged(was, now, proposal, outcome)
        and follows_places(was, now, proposal, places, outcome)
    } else {
      has_same_contents(was, now)
    }
}

// Both of a merge's loops use this. It claims the rules that need help, and the prover sees for
// itself that a step keeps the others.
proof fn step_keeps_rules(
  was: Plan,
  then: Plan,
  now: Plan,
  author_then: Author,
  author_now: Author,
  change: Change,
  accepted: [Outcome],
  edited: [Outcome],
  outcome: Outcome,
) {
  spec done = accepted + edited

  require is_under_way(was, then, change, accepted, edited, author_then)
  require is_true_step(
    then,
    now,
    author_then,
    author_now,
    asked_at(was, change, done.size),
    change.base,
    outcome,
  )
  require follows_places_at(was, then, now, change, done.size, author_then.seen, outcome)
  require done.size >= change.accept.size or keeps_rival(then, now, outcome)
  require keeps_new_alternatives(then, now)

  claim makes_what_it_reports(was, now, change, done + [outcome])
  claim loses_no_cable(was, now, change, done + [outcome])
  claim heeds_listed_ports(was, now, change, done + [outcome])
  claim sees_base(was, change, done + [outcome], author_now.seen)
  claim lays_none_to_held_devices(was, change, done + [outcome])
  claim knows_held_devices(was, change, done + [outcome], author_now.held_devices)
  claim loses_no_rival(was, now, change, done + [outcome])

  step_makes_what_it_reports(was, then, now, change, done, outcome)
  step_loses_no_cable(was, then, now, change, done, outcome)
  step_heeds_listed_ports(was, then, now, change, done, outcome, author_then.seen)
  step_lays_none_to_held_devices(
    was, change, done, outcome, author_then.held_devices, author_now.held_devices,
  )
  step_loses_no_rival(was, then, now, change, done, outcome)
}

// ## Work that an author hasn't seen

// Whether a thing was added, changed or removed between the two plans.
spec fn differs(was: Plan, now: Plan, subject: Subject) -> Bool {
  match subject {
    :device(name) => was.wiring.devices.get(name) != now.wiring.devices.get(name)
    :cable(name) => was.wiring.cables.get(name) != now.wiring.cables.get(name)
    :activity(name) => was.activities.get(name) != now.activities.get(name)
  }
}

// `==` ignores the order of a device's ports and zones, so the prover has to be shown this.
proof fn equal_devices_chain(a: Device?, b: Device?, c: Device?) {
  claim if a == b and b == c { a == c }
}

// Whether all that differs has the new revision's stamp, and the rest has that or its old one.
spec fn marks_changes(was: Plan, now: Plan) -> Bool {
  every subject: Subject {
    now.changed_at.latest(subject) == now.revision
      or (now.changed_at.latest(subject) == was.changed_at.latest(subject)
        and not differs(was, now, subject))
  }
}

// I see a plan and go offline, and others merge any number of changes. Whatever they've left
// different from what I saw, my change leaves as it is. This doesn't rest on the stamps being
// right.
pub fn offline_change_overwrites_nothing(
  seen: Plan,
  theirs: [Change],
  mine: Change,
) -> ProofOnly<Bool> {
  require mine.base == seen.revision
  claim result

  var latest = copy seen
  for change in theirs {
    invariant latest.revision >= seen.revision
    invariant every subject: Subject {
      if differs(seen, latest, subject) { latest.is_unseen(subject, seen.revision) }
    }

    spec then = latest
    if change.base <= latest.revision { _ = latest.merge(change) }
    prove every name: Name {
      if differs(seen, latest, :device(name)) {
        differs(seen, then, :device(name)) or differs(then, latest, :device(name))
      }
    } by {
      equal_devices_chain(
        seen.wiring.devices.get(name),
        then.wiring.devices.get(name),
        latest.wiring.devices.get(name),
      )
    }
  }

  var merged = copy latest
  _ = merged.merge(mine)
  proof_only(
    every subject: Subject {
      if differs(seen, latest, subject) { not differs(latest, merged, subject) }
    }
  )
}

// Whether all that was changed after `base` is still exactly as it was in `was`.
spec fn keeps_unseen(was: Plan, now: Plan, base: Size) -> Bool {
  (every name: Name {
    if was.is_unseen(:device(name), base) {
      identical(now.wiring.devices.get(name), was.wiring.devices.get(name))
    }
  })
    and (every name: Name {
      if was.is_unseen(:cable(name), base) {
        identical(now.wiring.cables.get(name), was.wiring.cables.get(name))
      }
    })
    and (every name: Name {
      if was.is_unseen(:activity(name), base) {
        identical(now.activities.get(name), was.activities.get(name))
      }
    })
}

// Whether the revision and the stamps are the same, as they are between the steps of a merge.
spec fn is_same_merge(was: Plan, now: Plan) -> Bool {
  now.revision == was.revision and identical(now.changed_at, was.changed_at)
}

// ## Alternatives

// Whether the outcome says that the plan is now as the edit asked.
spec fn is_made(outcome: Outcome) -> Bool { outcome is :applied(_) | :unchanged }

// Whether each alternative that the change saw, and discarded or had accepted, is gone, and every
// other is as it was.
spec fn settles_only_chosen(was: Plan, now: Plan, change: Change, accepted: [Outcome]) -> Bool {
  every id, alternative in was.alternatives {
    if alternative.revision <= change.base
        and (change.discard.has(id) or was_accepted(change, accepted, id)) {
      not now.alternatives.has(id)
    } else {
      identical(now.alternatives.get(id), some(alternative))
    }
  }
}

spec fn was_accepted(change: Change, accepted: [Outcome], id: Int) -> Bool {
  any index, outcome in accepted { change.accept.get(index) == id and is_made(outcome) }
}

spec fn keeps_alternatives(was: Plan, now: Plan) -> Bool {
  adds_only_new_ids(was, now) and every id, alternative in was.alternatives {
    identical(now.alternatives.get(id), some(alternative))
  }
}

// Whether each alternative that this merge has added so far is still there.
spec fn keeps_new_alternatives(then: Plan, now: Plan) -> Bool {
  now.revision == then.revision and every id, kept in then.alternatives {
    if kept.revision == then.revision { identical(now.alternatives.get(id), some(kept)) }
  }
}

// Whether any alternative that wasn't there before has a new id, and the latest revision.
spec fn adds_only_new_ids(was: Plan, now: Plan) -> Bool {
  now.last_alternative >= was.last_alternative and every id, alternative in now.alternatives {
    identical(was.alternatives.get(id), some(alternative))
      or (id > was.last_alternative and alternative.revision == now.revision)
  }
}

// Whether each edit that wasn't made is held, and can be found among the alternatives.
spec fn holds_the_rest(now: Plan, change: Change, outcomes: [Outcome]) -> Bool {
  every index, outcome in outcomes {
    is_made(outcome)
      or (outcome is :held(held)
        and change.edits.get(index) is some(proposal)
        and now.holds(held.alternative, proposal))
  }
}

spec fn Plan.holds(self, id: Int, proposal: Edit) -> Bool {
  @alternatives.get(id) is some(alternative) and identical(alternative.proposal, proposal)
}

// ## Edits that were made
// A change's steps are its acceptances and then its edits. `outcomes` has one for each step so far.

// The edit that a step asks for. `was` is the plan before the change.
spec fn asked_at(was: Plan, change: Change, step: Int) -> Edit? {
  id = change.accept.get(step) else return change.edits.get(step - change.accept.size)
  was.alternatives.get(id)?.proposal
}

spec fn subject_of(proposal: Edit) -> Subject {
  match proposal {
    :add_device(it) => :device(it.name)
    :replace_device(it) => :device(it.name)
    :remove_device(it) => :device(it.name)
    :connect(it) => :cable(it.name)
    :disconnect(it) => :cable(it.name)
    :save_activity(it) => :activity(it.name)
    :remove_activity(it) => :activity(it.name)
  }
}

// Whether the plan is as the edit asks. It's apart from `already_has`, which it checks.
spec fn Plan.meets(self, wish: Edit) -> Bool {
  match wish {
    :add_device(NamedDevice { name, device }) | :replace_device(Replacement { name, device, .. }) =>
      @wiring.devices.get(name) is some(saved) and saved == device
    :connect(it) => @wiring.cables.get(it.name) is some(cable) and cable == it.cable
    :save_activity(it) => @activities.get(it.name) is some(saved) and saved == it.activity
    :remove_device(it) => @wiring.devices.get(it.name) is none
    :disconnect(it) => @wiring.cables.get(it.name) is none
    :remove_activity(it) => @activities.get(it.name) is none
  }
}

// Whether `later` is about the same thing as `wish`, or about a device or a port of its cable.
pub spec fn may_undo(later: Edit, wish: Edit) -> Bool {
  subject_of(later) == subject_of(wish)
    or (wish is :connect(laid) and match later {
      :add_device(it) => laid.cable.touches(it.name)
      :replace_device(it) => laid.cable.touches(it.name)
      :remove_device(it) => laid.cable.touches(it.name)
      :connect(it) => it.cable.from == laid.cable.from or it.cable.to == laid.cable.to
      else => false
    })
}

// Whether the plan now meets the edit, and still meets all else that the edit has no bearing on.
spec fn applies(was: Plan, now: Plan, proposal: Edit) -> Bool {
  now.meets(proposal) and every wish: Edit {
    if was.meets(wish) and not may_undo(proposal, wish) { now.meets(wish) }
  }
}

spec fn has_same_contents(was: Plan, now: Plan) -> Bool {
  identical(now.wiring, was.wiring) and identical(now.activities, was.activities)
}

// Whether one step did what its outcome says.
spec fn is_true_outcome(was: Plan, now: Plan, asked: Edit?, outcome: Outcome) -> Bool {
  match outcome {
    :applied(_) => asked is some(proposal) and applies(was, now, proposal)
    :unchanged => asked is some(proposal) and now.meets(proposal) and has_same_contents(was, now)
    :held(_) | :no_such_alternative => has_same_contents(was, now)
  }
}

// Whether the plan meets `wish`, unless a step from `first` on was applied that bears on it.
spec fn lasts(
  was: Plan,
  now: Plan,
  change: Change,
  outcomes: [Outcome],
  first: Int,
  wish: Edit,
) -> Bool {
  now.meets(wish) or any step, outcome in outcomes {
    step >= first
      and outcome is :applied(_)
      and asked_at(was, change, step) is some(later)
      and may_undo(later, wish)
  }
}

// Whether each step that's reported as made is in the plan, and so is all that was there before,
// apart from what a later step of the same change has dealt with.
spec fn makes_what_it_reports(was: Plan, now: Plan, change: Change, outcomes: [Outcome]) -> Bool {
  (every step, outcome in outcomes {
    if is_made(outcome) {
      asked_at(was, change, step) is some(wish)
        and lasts(was, now, change, outcomes, step + 1, wish)
    }
  })
    and (every wish: Edit {
      if was.meets(wish) { lasts(was, now, change, outcomes, 0, wish) }
    })
}

proof fn step_makes_what_it_reports(
  was: Plan,
  then: Plan,
  now: Plan,
  change: Change,
  outcomes: [Outcome],
  outcome: Outcome,
) {
  require is_true_outcome(then, now, asked_at(was, change, outcomes.size), outcome)
  require makes_what_it_reports(was, then, change, outcomes)
  claim makes_what_it_reports(was, now, change, outcomes + [outcome])
}

// ## Cables

// Whether this is the same cable between the same devices, though it may be in other ports.
spec fn is_same_run(was: Cable, now: Cable) -> Bool {
  now.from.device == was.from.device
    and now.to.device == was.to.device
    and identical(now.carries, was.carries)
}

spec fn Plan.still_has(self, name: Name, cable: Cable) -> Bool {
  @wiring.cables.get(name) is some(now) and is_same_run(cable, now)
}

// Whether each cable of `was` is still plugged in, or else is reported as unplugged, unless the
// edit is about that very cable.
spec fn accounts_for_cables(was: Plan, now: Plan, subject: Subject, applied: Applied) -> Bool {
  every name, cable in was.wiring.cables {
    subject == :cable(name)
      or now.still_has(name, cable)
      or any it in applied.unplugged { it.name == name and identical(it.cable, cable) }
  }
}

// Whether each unplugged cable is an alternative of this revision, so that it can be put back.
spec fn Plan.holds_cables(self, unplugged: [Unplugged]) -> Bool {
  every it in unplugged {
    @alternatives.get(it.alternative) is some(alternative)
      and alternative.revision == @revision
      and alternative.proposal is :connect(kept)
      and kept.name == it.name
      and identical(kept.cable, it.cable)
  }
}

spec fn holds_unplugged_cables(now: Plan, outcomes: [Outcome]) -> Bool {
  every outcome in outcomes {
    if outcome is :applied(applied) { now.holds_cables(applied.unplugged) }
  }
}

// Whether one step reports each cable that it takes out, and keeps it as an alternative.
spec fn reports_unplugged(was: Plan, now: Plan, asked: Edit?, outcome: Outcome) -> Bool {
  if outcome is :applied(applied) {
    asked is some(proposal)
      and accounts_for_cables(was, now, subject_of(proposal), applied)
      and now.holds_cables(applied.unplugged)
      and if proposal is :connect(laid) { now.still_has(laid.name, laid.cable) }
  } else {
    identical(now.wiring, was.wiring)
  }
}

// Whether the cable is still plugged in, or a step from `first` on named it or unplugged it.
spec fn is_accounted_for(
  was: Plan,
  now: Plan,
  change: Change,
  outcomes: [Outcome],
  first: Int,
  name: Name,
  cable: Cable,
) -> Bool {
  now.still_has(name, cable) or any step, outcome in outcomes {
    step >= first
      and outcome is :applied(applied)
      and asked_at(was, change, step) is some(later)
      and (subject_of(later) == :cable(name)
        or any it in applied.unplugged { it.name == name and is_same_run(cable, it.cable) })
  }
}

// Whether that's so of every cable that was in the plan, and of every one that the change laid.
spec fn loses_no_cable(was: Plan, now: Plan, change: Change, outcomes: [Outcome]) -> Bool {
  (every name, cable in was.wiring.cables {
    is_accounted_for(was, now, change, outcomes, 0, name, cable)
  })
    and (every step, outcome in outcomes {
      if outcome is :applied(_) and asked_at(was, change, step) is some(:connect(laid)) {
        is_accounted_for(was, now, change, outcomes, step + 1, laid.name, laid.cable)
      }
    })
}

proof fn step_loses_no_cable(
  was: Plan,
  then: Plan,
  now: Plan,
  change: Change,
  outcomes: [Outcome],
  outcome: Outcome,
) {
  require reports_unplugged(then, now, asked_at(was, change, outcomes.size), outcome)
  require loses_no_cable(was, then, change, outcomes)
  claim loses_no_cable(was, now, change, outcomes + [outcome])
}

// ## Cables to a device that's held

// The name under which an edit asks to add or replace a device.
spec fn device_asked_by(asked: Edit?) -> Name? {
  match asked {
    some(:add_device(it)) => it.name
    some(:replace_device(it)) => it.name
    else => none
  }
}

spec fn device_asked_at(was: Plan, change: Change, step: Int) -> Name? {
  device_asked_by(asked_at(was, change, step))
}

// Whether a step before `end` was held for this device, and none was made for it in between.
spec fn stands_held(was: Plan, change: Change, outcomes: [Outcome], end: Int, name: Name) -> Bool {
  any step, outcome in outcomes {
    step < end
      and outcome is :held(_)
      and device_asked_at(was, change, step) == name
      and every later, other in outcomes {
        if step < later < end and is_made(other) { device_asked_at(was, change, later) != name }
      }
  }
}

spec fn lays_none_to_held_devices(was: Plan, change: Change, outcomes: [Outcome]) -> Bool {
  every step, outcome in outcomes {
    if outcome is :applied(_) and asked_at(was, change, step) is some(:connect(laid)) {
      not stands_held(was, change, outcomes, step, laid.cable.from.device)
        and not stands_held(was, change, outcomes, step, laid.cable.to.device)
    }
  }
}

// Whether `held` has each device that stands held after the steps so far.
spec fn knows_held_devices(
  was: Plan,
  change: Change,
  outcomes: [Outcome],
  held: HeldDevices,
) -> Bool {
  every name: Name {
    if stands_held(was, change, outcomes, outcomes.size, name) { held.names.has(name) }
  }
}

spec fn avoids(held: HeldDevices, asked: Edit?, outcome: Outcome) -> Bool {
  if outcome is :applied(_) and asked is some(:connect(laid)) {
    not held.names.has(laid.cable.from.device) and not held.names.has(laid.cable.to.device)
  }
}

spec fn notes_attempt(then: HeldDevices, now: HeldDevices, asked: Edit?, outcome: Outcome) -> Bool {
  every name: Name {
    if device_asked_by(asked) == name and outcome is not :no_such_alternative {
      now.names.has(name) == (outcome is :held(_))
    } else {
      now.names.has(name) == then.names.has(name)
    }
  }
}

proof fn step_lays_none_to_held_devices(
  was: Plan,
  change: Change,
  outcomes: [Outcome],
  outcome: Outcome,
  then: HeldDevices,
  now: HeldDevices,
) {
  require avoids(then, asked_at(was, change, outcomes.size), outcome)
  require notes_attempt(then, now, asked_at(was, change, outcomes.size), outcome)
  require lays_none_to_held_devices(was, change, outcomes)
  require knows_held_devices(was, change, outcomes, then)
  claim lays_none_to_held_devices(was, change, outcomes + [outcome])
  claim knows_held_devices(was, change, outcomes + [outcome], now)
}

// One step of my change asks for a box, and a later one plugs a cable into it. Then the box that
// has that name in the merged plan is mine, unless my change went on to ask for something else.
pub fn my_cable_goes_into_my_box(
  was: Plan,
  mine: Change,
  box_step: Int,
  cable_step: Int,
) -> ProofOnly<Bool> {
  require mine.base <= was.revision
  claim result

  var now = copy was
  merged = now.merge(mine)
  spec outcomes = merged.accepted + merged.edits

  // If the box's step was made, the plan still has that box.
  prove if outcomes.get(box_step) is some(outcome)
      and is_made(outcome)
      and asked_at(was, mine, box_step) is some(wish)
      and (every step in box_step + 1..outcomes.size {
        if asked_at(was, mine, step) is some(later) { not may_undo(later, wish) }
      }) {
    now.meets(wish)
  }

  proof_only(
    if 0 <= box_step < cable_step < outcomes.size
        and asked_at(was, mine, box_step) is some(
          :add_device(NamedDevice { name, device })
            | :replace_device(Replacement { name, device, .. })
        )
        and asked_at(was, mine, cable_step) is some(:connect(laid))
        and laid.cable.touches(name)
        and outcomes[box_step] is not :no_such_alternative
        and outcomes[cable_step] is :applied(_)
        and (every step in box_step + 1..outcomes.size {
          if asked_at(was, mine, step) is some(later) { subject_of(later) != :device(name) }
        }) {
      now.wiring.devices.get(name) == device
    }
  )
}

// ## Devices and activities that an acceptance displaces
// A `wish` stands for the device or the activity that it asks for.

spec fn is_device_or_activity(wish: Edit) -> Bool {
  wish is :add_device(_) | :replace_device(_) | :save_activity(_)
}

spec fn puts_back(kept: Edit, wish: Edit) -> Bool {
  match wish {
    :add_device(NamedDevice { name, device }) | :replace_device(Replacement { name, device, .. }) =>
      kept is :add_device(same) and same.name == name and same.device == device
    :save_activity(it) => kept is :save_activity(same) and same == it
    else => false
  }
}

// Whether the outcome names an alternative of this revision that would put it back.
spec fn Plan.holds_displaced(self, outcome: Outcome, wish: Edit) -> Bool {
  outcome is :applied(applied)
    and applied.displaced is some(id)
    and @alternatives.get(id) is some(kept)
    and kept.revision == @revision
    and kept.reason is :displaced
    and puts_back(kept.proposal, wish)
}

// Whether it's in the plan or is kept as displaced, unless an ordinary edit was applied to it.
spec fn survives(was: Plan, now: Plan, change: Change, outcomes: [Outcome], wish: Edit) -> Bool {
  lasts(was, now, change, outcomes, change.accept.size, wish)
    or any outcome in outcomes { now.holds_displaced(outcome, wish) }
}

// Whether that's so of every device and activity that was in the plan, or that a step put there.
spec fn loses_no_rival(was: Plan, now: Plan, change: Change, outcomes: [Outcome]) -> Bool {
  (every wish: Edit {
    if is_device_or_activity(wish) and was.meets(wish) {
      survives(was, now, change, outcomes, wish)
    }
  })
    and (every step, outcome in outcomes {
      if is_made(outcome)
          and asked_at(was, change, step) is some(wish)
          and is_device_or_activity(wish) {
        survives(was, now, change, outcomes, wish)
      }
    })
}

// Whether one step leaves each device and activity in the plan, or keeps it as displaced.
spec fn keeps_rival(was: Plan, now: Plan, outcome: Outcome) -> Bool {
  every wish: Edit {
    if is_device_or_activity(wish) and was.meets(wish) {
      now.meets(wish) or now.holds_displaced(outcome, wish)
    }
  }
}

proof fn step_loses_no_rival(
  was: Plan,
  then: Plan,
  now: Plan,
  change: Change,
  outcomes: [Outcome],
  outcome: Outcome,
) {
  require is_true_outcome(then, now, asked_at(was, change, outcomes.size), outcome)
  require outcomes.size >= change.accept.size or keeps_rival(then, now, outcome)
  require keeps_new_alternatives(then, now)
  require loses_no_rival(was, then, change, outcomes)
  claim loses_no_rival(was, now, change, outcomes + [outcome])
}
