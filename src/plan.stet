// A plan, and how a change is merged into it.
part plan_rules, ports_rules

import server/store
import ./activity { Activity, AtDevice }
import ./edits {
  Applied, Change, Edit, Held, Named, NamedActivity, NamedCable, NamedDevice, Outcome, Reason,
  Replacement, Unplugged,
}
import ./past { Past }
import ./sight { Places, Sight }
import ./wiring { Cable, Device, End, ListedPorts, Name, Wiring }

// An edit that isn't part of the accepted plan, and the revision that set it aside. `places` isn't
// shown. It has the cables that its `ports` meant to its author, or those of a displaced device.
pub data Alternative { proposal: Edit, reason: Reason, revision: Size, places: Places = Places {} }

pub type Subject = device(Name) | cable(Name) | activity(Name)

// The revision that last added, changed or removed each thing. Removed things would pile up, so
// past `max_stamps` they're all forgotten, and everything counts as having changed then. That may
// hold an edit that could have been merged, but never the reverse.
data Stamps { revisions: Map<Subject, Size> = Map(), forgotten_at: Size = 0 }

const max_stamps = 5000

fn Stamps.latest(self, subject: Subject) -> Size { @revisions.get(subject) else @forgotten_at }

fn Stamps.has_cable_after(self, base: Size) -> Bool {
  @forgotten_at > base
    or @revisions.any((subject, revision) => subject is :cable(_) and revision > base)
}

fn Stamps.note(edit self, subject: Subject, revision: Size) {
  claim @latest(subject) == revision
  claim every other: Subject {
    @latest(other) == revision or @latest(other) == (old self).latest(other)
  }

  @revisions[subject] = revision
  if @revisions.size > max_stamps { self = Stamps { forgotten_at: revision } }
}

fn Stamps.note_all(edit self, subjects: [Subject], revision: Size) {
  claim every subject in subjects { @latest(subject) == revision }
  claim every other: Subject {
    @latest(other) == revision or @latest(other) == (old self).latest(other)
  }

  for subject in subjects { @note(subject, revision) }
}

pub type Plan {
  pub readonly revision: Size = 0,
  pub readonly wiring: Wiring = Wiring.empty(),
  pub readonly activities: Map<Name, Activity> = Map(),
  pub readonly alternatives: Map<Int, Alternative> = Map(),
  last_alternative: Int = 0,
  changed_at: Stamps = Stamps {},
  past: Past = Past.empty(),
}
  // An alternative's id is never used again, so an old decision can't reach a new alternative.
  claim every id, _ in @alternatives { id <= @last_alternative }

pub Plan is store.Row

pub fn Plan.empty() -> Plan { Plan {} }

// Whether this was changed after `base`, so that an author who worked from there hasn't seen it.
fn Plan.is_unseen(self, subject: Subject, base: Size) -> Bool { @changed_at.latest(subject) > base }

// What a change's author sees before its first step.
fn Plan.sight_for(self, change: Change) -> Sight {
  claim if change.base == @revision { result is :latest }

  // Only `ports` depend on it, so other changes are spared the work.
  has_ports = change.edits.any(it => it is :replace_device(Replacement { ports: some(_), .. }))
  if change.base == @revision or not has_ports { return :latest }
  if @past.wiring_at(change.base, @wiring) is some(seen) { return :earlier(seen) }
  if not @changed_at.has_cable_after(change.base) { return :latest }
  :forgotten(Set.of(@wiring.cables.keys().filter(name => @is_unseen(:cable(name), change.base))))
}

// The devices that a change has so far last tried in vain to add or replace. Whatever has such a
// name isn't the box that its author means, so their cables mustn't go into it.
data HeldDevices { names: Set<Name> = Set() }

fn HeldDevices.note(edit self, proposal: Edit, outcome: Outcome) {
  claim notes_attempt(old self, self, proposal, outcome)

  :add_device(NamedDevice { name, .. }) | :replace_device(Replacement { name, .. }) =
    proposal else return
  match outcome {
    :held(_) => @names.add(name)
    :applied(_) | :unchanged => @names.swap_remove(name)
    :no_such_alternative => {}
  }
}

fn HeldDevices.reason_to_hold(self, proposal: Edit) -> Reason? {
  claim if result is none and proposal is :connect(laid) {
    not @names.has(laid.cable.from.device) and not @names.has(laid.cable.to.device)
  }

  :connect(it) = proposal else return none
  for device in [it.cable.from.device, it.cable.to.device] {
    if @names.has(device) { return :device_held(AtDevice { device }) }
  }

  none
}

// What a merge knows of its change's author, from one step to the next.
data Author { seen: Sight, held_devices: HeldDevices = HeldDevices {} }

// Follows a step of theirs, which has left the plan wired as it is `now`.
fn Author.follow(
  edit self,
  proposal: Edit,
  places: Places,
  outcome: Outcome,
  now: Wiring,
  is_accepted: Bool,
) {
  claim keeps_up(old self, self, proposal, outcome)

  @held_devices.note(proposal, outcome)
  if outcome is :applied(_) | :unchanged { @seen.follow(proposal, places, now, is_accepted) }
}

// What became of each alternative that a change accepted, and of each of its edits.
pub data Merged { accepted: List<Outcome>, edits: List<Outcome> }

// Carries out the change's choices. Then it makes each edit, or else keeps it as an alternative.
pub fn Plan.merge(edit self, change: Change) -> Merged {
  require change.base <= @revision
  claim is_faithful_merge(old self, self, change, result.accepted, result.edits)

  before = copy self
  var author = Author { seen: @sight_for(change) }
  @revision += 1
  @alternatives.retain((id, it) => not (it.revision <= change.base and change.discard.has(id)))

  var accepted = List<Outcome>(), edited = List<Outcome>()
  for done, id in change.accept {
    invariant accepted.size == done and is_under_way(before, self, change, accepted, [], author)

    spec then = self
    spec author_then = author
    outcome = @accept(id, change.base, edit author)
    proof step_keeps_rules(before, then, self, author_then, author, change, accepted, [], outcome)
    accepted.push(outcome)
  }

  for done, proposal in change.edits {
    invariant edited.size == done and is_under_way(before, self, change, accepted, edited, author)

    spec then = self
    spec author_then = author
    outcome = @make_or_hold(proposal, change.base, edit author)
    proof step_keeps_rules(
      before, then, self, author_then, author, change, accepted, edited, outcome,
    )
    edited.push(outcome)
  }

  // This comes last, so that a change's edits don't conflict with each other.
  @note_changes_since(before)
  @past.note(before.revision, before.wiring, @wiring)
  Merged { accepted, edits: edited }
}

fn Plan.note_changes_since(edit self, before: Plan) {
  claim identical(self, Plan { ..old self, changed_at: @changed_at })
  claim if identical(old @changed_at, before.changed_at) { marks_changes(before, self) }

  devices = changed_names(before.wiring.devices, @wiring.devices).map(it => Subject.device(it))
  cables = changed_names(before.wiring.cables, @wiring.cables).map(it => Subject.cable(it))
  activities = changed_names(before.activities, @activities).map(it => Subject.activity(it))
  @changed_at.note_all(devices + cables + activities, @revision)
}

fn changed_names<V: Equal + Copy>(before: Map<Name, V>, after: Map<Name, V>) -> List<Name> {
  claim every name: Name { result.has(name) == (before.get(name) != after.get(name)) }

  before.keys().filter(name => not after.has(name))
    + after.keys().filter(name => before.get(name) != after.get(name))
}

fn Plan.make_or_hold(edit self, proposal: Edit, base: Size, edit author: Author) -> Outcome {
  claim is_true_step(old self, self, old author, author, proposal, base, result)
  claim keeps_alternatives(old self, self)
  claim is_made(result) or (result is :held(held) and @holds(held.alternative, proposal))
  claim if (old author).seen.places_for(proposal, old @wiring) is some(places) {
    follows_places(old self, self, proposal, places, result)
  } else {
    not is_made(result)
  }

  claim if result is :held(held) and (old author).seen is :earlier(wiring) {
    @alternatives.get(held.alternative) is some(it) and are_seen_places(proposal, wiring, it.places)
  }

  known = author.seen.places_for(proposal, @wiring)
  places = known else Places {}
  attempt: Attempt = if known is none {
    :refused(:changed_since_base)
  } else {
    @attempt(proposal, places, base, author.held_devices, is_accepted: false)
  }

  outcome: Outcome = match take attempt {
    :made(made) => made
    :refused(reason) => :held(Held { alternative: @hold(proposal, reason, places), reason })
  }

  author.follow(proposal, places, outcome, @wiring, is_accepted: false)
  outcome
}

// Makes an alternative part of the plan. If that can't be done, it stays an alternative.
fn Plan.accept(edit self, id: Int, base: Size, edit author: Author) -> Outcome {
  proved require base < @revision
  claim is_true_step(
    old self,
    self,
    old author,
    author,
    (old @alternatives).get(id)?.proposal,
    base,
    result,
  )
  claim if (old @alternatives).get(id) is some(it) {
    follows_places(old self, self, it.proposal, it.places, result)
  }

  claim keeps_rival(old self, self, result)
  claim adds_only_new_ids(old self, self)
  claim if is_made(result) {
    (old @alternatives).get(id) is some(it) and it.revision <= base
  }

  claim every other, was in old @alternatives {
    if other == id and is_made(result) {
      not @alternatives.has(other)
    } else {
      identical(@alternatives.get(other), some(was))
    }
  }

  alternative = @alternatives.get(id) else return :no_such_alternative
  if alternative.revision > base { return :no_such_alternative }

  Alternative { proposal, places, .. } = alternative
  attempt = @attempt(proposal, places, base, author.held_devices, is_accepted: true)
  outcome: Outcome = match take attempt {
    :made(made) => {
      @alternatives.retain((other, _) => other != id)
      made
    }
    :refused(reason) => :held(Held { alternative: id, reason })
  }

  author.follow(proposal, places, outcome, @wiring, is_accepted: true)
  outcome
}

// The outcome of a step that's made is `applied` or `unchanged`.
type Attempt = made(Outcome) | refused(Reason)

// One step of a merge, which is an edit or an acceptance. If it's refused, the caller keeps it as
// an alternative.
fn Plan.attempt(
  edit self,
  proposal: Edit,
  places: Places,
  base: Size,
  held_devices: HeldDevices,
  is_accepted: Bool,
) -> Attempt {
  claim is_true_attempt(old self, self, proposal, places, base, result)
  claim if result is :made(outcome) { avoids(held_devices, proposal, outcome) }
  claim if is_accepted and result is :made(outcome) { keeps_rival(old self, self, outcome) }

  meant = sight.as_meant(proposal, places, @wiring)
  if @already_has(meant) { return :made(:unchanged) }
  if held_devices.reason_to_hold(proposal) is some(reason) { return :refused(reason) }
  if is_accepted { @make_over_rivals(meant, base) } else { @make(meant, base) }
}

fn Plan.already_has(self, proposal: Edit) -> Bool {
  match proposal {
    :add_device(it) => @wiring.devices.get(it.name) == it.device
    :replace_device(it) => @wiring.devices.get(it.name) == it.device
      and (it.ports is none or @wiring.loosened_by(it.name, it.device, it.listed()).is_empty())
    :remove_device(it) => not @wiring.devices.has(it.name)
    :connect(it) => @wiring.cables.get(it.name) == it.cable
    :disconnect(it) => not @wiring.cables.has(it.name)
    :save_activity(it) => @activities.get(it.name) == it.activity
    :remove_activity(it) => not @activities.has(it.name)
  }
}

fn Plan.would_disturb_unseen(self, proposal: Edit, base: Size) -> Bool {
  match proposal {
    :add_device(it) => @is_unseen(:device(it.name), base)
    :replace_device(it) => @is_unseen(:device(it.name), base)
      or @wiring.loosened_by(it.name, it.device, it.listed())
        .any(name => @is_unseen(:cable(name), base))
    :remove_device(it) => @is_unseen(:device(it.name), base)
      or @wiring.cables.any((name, cable) => {
        cable.touches(it.name) and @is_unseen(:cable(name), base)
      })
    :connect(it) => @is_unseen(:cable(it.name), base)
    :disconnect(it) => @is_unseen(:cable(it.name), base)
    :save_activity(it) => @is_unseen(:activity(it.name), base)
    :remove_activity(it) => @is_unseen(:activity(it.name), base)
  }
}

fn Plan.make(edit self, proposal: Edit, base: Size) -> Attempt {
  claim is_true_attempt(old self, self, proposal, Places {}, base, result)

  if @would_disturb_unseen(proposal, base) { return :refused(:changed_since_base) }
  match proposal {
    :add_device(it) => if not @wiring.add_device(it.name, it.device) {
      return :refused(:name_taken)
    }
    :replace_device(it) => {
      if not @wiring.devices.has(it.name) { return :refused(:no_such_device) }
      return :made(:applied(@replace_device(it)))
    }
    :remove_device(it) => {
      cables = @wiring.remove_device(it.name)
      return :made(:applied(Applied { unplugged: @hold_cables(cables, :device_removed) }))
    }
    :connect(it) => if @wiring.plug(it.name, it.cable) is some(obstacle) {
      return :refused(edits.reason_for(obstacle))
    }
    :disconnect(it) => @wiring.unplug(it.name)
    :save_activity(it) => @activities[it.name] = it.activity
    :remove_activity(it) => @activities.retain((name, _) => name != it.name)
  }

  :made(:applied(Applied {}))
}

// Like `make`, but a connection takes its ports, and a new device its name, from whatever has them.
// What loses its place is kept as an alternative.
fn Plan.make_over_rivals(edit self, proposal: Edit, base: Size) -> Attempt {
  claim is_true_attempt(old self, self, proposal, Places {}, base, result)
  claim if result is :made(outcome) { keeps_rival(old self, self, outcome) }

  match proposal {
    :connect(it) => @displace(it.name, it.cable, base)
    :add_device(it) if @wiring.devices.has(it.name) =>
      @overwrite(:replace_device(Replacement { name: it.name, device: it.device }), base)
    else => @overwrite(proposal, base)
  }
}

// Like `make`, but first keeps the device or the activity that would be lost.
fn Plan.overwrite(edit self, proposal: Edit, base: Size) -> Attempt {
  claim is_true_attempt(old self, self, proposal, Places {}, base, result)
  claim if result is :made(outcome) { keeps_rival(old self, self, outcome) }

  rival = @overwritten_by(proposal) else return @make(proposal, base)

  // The rival is held first, so that it's numbered before any cables that `make` unplugs. That
  // mustn't happen if `make` will refuse, so its check is made here too.
  if @would_disturb_unseen(proposal, base) { return :refused(:changed_since_base) }
  places = if rival is :add_device(it) { sight.places_in(@wiring, it.name) } else { Places {} }
  displaced = @hold(rival, :displaced, places)
  :made(:applied(applied)) =
    @make(proposal, base) else panic("it's there, and its author has seen it")
  :made(:applied(Applied { ..applied, displaced }))
}

// The device or the activity that an edit would replace or remove, as an edit that puts it back.
fn Plan.overwritten_by(self, proposal: Edit) -> Edit? {
  match proposal {
    :replace_device(Replacement { name, .. }) | :remove_device(Named { name }) =>
      :add_device(NamedDevice { name, device: try @wiring.devices.get(name) })
    :save_activity(NamedActivity { name, .. }) | :remove_activity(Named { name }) =>
      :save_activity(NamedActivity { name, activity: try @activities.get(name) })
    :add_device(_) | :connect(_) | :disconnect(_) => none
  }
}

fn Plan.displace(edit self, name: Name, cable: Cable, base: Size) -> Attempt {
  claim is_true_attempt(
    old self,
    self,
    :connect(NamedCable { name, cable }),
    Places {},
    base,
    result,
  )

  rivals = @wiring.in_the_way(name, cable)
  if @is_unseen(:cable(name), base) or rivals.any((rival, _) => @is_unseen(:cable(rival), base)) {
    return :refused(:changed_since_base)
  }

  if @wiring.misfit(cable) is some(obstacle) { return :refused(edits.reason_for(obstacle)) }
  @wiring.plug_over(name, cable)
  :made(:applied(Applied { unplugged: @hold_cables(rivals, :displaced) }))
}

fn Plan.replace_device(edit self, replacement: Replacement) -> Applied {
  claim accounts_for_cables(old self, self, :device(replacement.name), result)
  claim @holds_cables(result.unplugged)
  claim follows_places(
    old self,
    self,
    Edit.replace_device(replacement),
    Places {},
    :applied(result),
  )

  Replacement { name, device, .. } = replacement
  listed = replacement.listed()
  loose = @wiring.loosened_by(name, device, listed)
  unmatched = @wiring.replace_device(name, device, listed)
  moved = @wiring.cables.filter((cable_name, _) => loose.has(cable_name))
  Applied { moved, unplugged: @hold_cables(unmatched, :unmatched) }
}

// Keeps each cable as an alternative, so that it can be put back.
fn Plan.hold_cables(edit self, cables: Map<Name, Cable>, reason: Reason) -> List<Unplugged> {
  claim is_same_merge(old self, self) and keeps_alternatives(old self, self)
  claim identical(@wiring, old @wiring) and identical(@activities, old @activities)
  claim every name, cable in cables {
    any it in result { it.name == name and identical(it.cable, cable) }
  }

  claim @holds_cables(result)

  var unplugged = List<Unplugged>()
  for name, cable in cables {
    alternative = @hold(:connect(NamedCable { name, cable }), reason)
    unplugged.push(Unplugged { name, cable, alternative })
  }

  unplugged
}

fn Plan.hold(edit self, proposal: Edit, reason: Reason, places: Places = Places {}) -> Int {
  @last_alternative += 1
  @alternatives[@last_alternative] = Alternative { proposal, reason, revision: @revision, places }
  @last_alternative
}
