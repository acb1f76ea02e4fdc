// Compares whole changes, with their discards, acceptances and edits, with a slow model of the
// rules in README.md and NOTES.md. The model keeps every revision, tries each edit on a copy, and
// then looks at whether anything that the author hadn't seen is named or is different.
import json
import random
import ./activity { Activity }
import ./edits { Applied, Change, Edit, NamedCable, NamedDevice, Outcome, Unplugged }
import ./plan { Plan }
import ./random_edits
import ./receipt
import ./samples
import ./wiring { Cable, Device, End, ListedPorts, Name, NewPorts, Ports }

type Cables = Map<Name, Cable>

data Model {
  devices: Map<Name, Device> = Map(),
  cables: Cables = Map(),
  activities: Map<Name, Activity> = Map(),
  alternatives: Map<Int, Edit> = Map(),
  cables_seen: Map<Int, Cables> = Map(),  // by a held replacement, or a displaced device
  last_id: Int = 0,
}

// An outcome, without the reason for holding an edit.
type Verdict = applied(Applied) | unchanged | held(Int) | no_such_alternative

fn verdict_of(outcome: Outcome) -> Verdict {
  match outcome {
    :applied(applied) => :applied(applied)
    :unchanged => :unchanged
    :held(held) => :held(held.alternative)
    :no_such_alternative => :no_such_alternative
  }
}

// The random edits never give one name to things of two kinds.
fn Model.part(self, name: Name) -> (Device?, Cable?, Activity?) {
  (@devices.get(name), @cables.get(name), @activities.get(name))
}

// The name that an edit is about, and what it asks to find there.
fn wish_of(proposal: Edit) -> (Name, (Device?, Cable?, Activity?)) {
  match proposal {
    :add_device(it) => (it.name, (it.device, none, none))
    :replace_device(it) => (it.name, (it.device, none, none))
    :connect(it) => (it.name, (none, it.cable, none))
    :save_activity(it) => (it.name, (none, none, it.activity))
    :remove_device(it) | :disconnect(it) | :remove_activity(it) => (it.name, (none, none, none))
  }
}

fn Model.suits(self, cable: Cable) -> Bool {
  @devices.get(cable.from.device)?.outputs.get(cable.from.port) is some(connector)
    and @devices.get(cable.to.device)?.inputs.get(cable.to.port) == connector
}

fn competes(a: Cable, b: Cable) -> Bool { a.from == b.from or a.to == b.to }

fn Model.set_aside(edit self, proposal: Edit) -> Int {
  @last_id += 1
  @alternatives[@last_id] = proposal
  @last_id
}

fn Model.report_unplugged(edit self, edit applied: Applied, name: Name, cable: Cable) {
  alternative = @set_aside(:connect(NamedCable { name, cable }))
  applied.unplugged.push(Unplugged { name, cable, alternative })
}

fn zones_with(device: Device, output: Name) -> List<Name> {
  device.zones().filter((_, zone) => zone.outputs.has(output)).keys()
}

// The cable as it would be in a port of the device `name`.
fn moved_to(cable: Cable, name: Name, port: Name) -> Cable {
  end = End { device: name, port }
  if cable.from.device == name { Cable { ..cable, from: end } } else { Cable { ..cable, to: end } }
}

// The port that's named for each cable on one side of a device. `end_of` picks that side's end.
fn meant_on_side(
  device: Name,
  entries: NewPorts,
  seen: Cables,
  now: Cables,
  end_of: fn(Cable) -> End,
) -> List<(Name, Name)> {
  var meant = Map<Name, Name>()
  for cables in [seen, now] {
    for name, cable in now {
      found = end_of(cables.get(name) else continue)
      port = entries.get(found.port) else continue
      is_spoken_for = meant.has(name) or meant.values().has(port)
      if found.device == device and end_of(cable).device == device and not is_spoken_for {
        meant[name] = port
      }
    }
  }

  meant.into_list()
}

// The port that an edit names for each cable, if its author saw the cables `seen`.
fn Model.meant_by(self, proposal: Edit, seen: Cables) -> Map<Name, Name> {
  (name, ports) = match proposal {
    :replace_device(it) => (it.name, it.ports else ListedPorts {})
    :add_device(it) => return @ports_had(it.name, seen)
    else => return Map()
  }

  Map.of_pairs(
    meant_on_side(name, ports.inputs, seen, @cables, cable => cable.to)
      + meant_on_side(name, ports.outputs, seen, @cables, cable => cable.from)
  )
}

// The port that each cable had in a device, if it's still on that side of it.
fn Model.ports_had(self, device: Name, then: Cables) -> Map<Name, Name> {
  var had = Map<Name, Name>()
  for name, cable in @cables {
    was = then.get(name) else continue
    for (end, now) in [(was.from, cable.from), (was.to, cable.to)] {
      if end.device == device and now.device == device { had[name] = end.port }
    }
  }

  had
}

// Cables take their ports in these rounds.
type Round = listed | same_name | first_free

// After the device `was` has changed or gone, finds each of its cables a port, or else unplugs it.
fn Model.refit(edit self, edit applied: Applied, name: Name, was: Device, meant: Map<Name, Name>) {
  own = @cables.filter((_, cable) => cable.from.device == name or cable.to.device == name)
  device = @devices.get(name) else Device {}
  var placed = Map<Name, Cable>()
  for round in Round.all {
    for cable_name, cable in own.filter((it, _) => not placed.has(it)) {
      side = if cable.from.device == name { device.outputs.keys() } else { device.inputs.keys() }
      tries: List<Cable> = match (round, meant.get(cable_name)) {
        (:listed, some(port)) => [moved_to(cable, name, port)]
        (:same_name, none) => [cable]
        (:first_free, none) => side.map(port => moved_to(cable, name, port))
        else => []
      }

      free = tries
        .filter(it => @suits(it) and not placed.any((_, other) => competes(it, other)))
        .filter(
          it => it.from == cable.from
            or zones_with(device, it.from.port) == zones_with(was, cable.from.port)
        )
      if free.first() is some(first) { placed[cable_name] = first }
    }
  }

  applied.moved = placed.filter((cable_name, cable) => cable != own[cable_name])
  @cables.retain((cable_name, cable) => not own.has(cable_name) or placed.get(cable_name) == cable)
  for cable_name, cable in applied.moved { @cables[cable_name] = cable }
  for cable_name, cable in own {
    if not placed.has(cable_name) { @report_unplugged(edit applied, cable_name, cable) }
  }
}

// Makes an edit without regard to who has seen what, or returns none if it can't be made.
fn Model.force(edit self, proposal: Edit, seen: Cables, is_accepted: Bool) -> Applied? {
  var applied = Applied {}
  (named, _) = wish_of(proposal)
  was = @devices.get(named) else Device {}
  meant = @meant_by(proposal, seen)
  if is_accepted and @devices.get(named) is some(device) {
    applied.displaced = @set_aside(samples.add_device(named, device))
    @cables_seen[@last_id] = @cables
  }

  if is_accepted and @activities.get(named) is some(activity) {
    applied.displaced = @set_aside(samples.save_activity(named, activity))
  }

  match proposal {
    :add_device(it) => {
      if @devices.has(it.name) and not is_accepted { return none }
      @devices[it.name] = it.device
      @refit(edit applied, it.name, was, meant)
    }
    :replace_device(it) => {
      if not @devices.has(it.name) { return none }
      @devices[it.name] = it.device
      @refit(edit applied, it.name, was, meant)
    }
    :remove_device(it) => {
      @devices.retain((name, _) => name != it.name)
      @refit(edit applied, it.name, was, meant)
    }
    :connect(it) => {
      if not @suits(it.cable) { return none }
      if is_accepted {
        for name, cable in copy @cables {
          if name == it.name or competes(cable, it.cable) {
            @report_unplugged(edit applied, name, cable)
          }
        }

        @cables.retain((_, cable) => not competes(cable, it.cable))
      }

      if @cables.any((name, cable) => name != it.name and competes(cable, it.cable)) { return none }
      @cables[it.name] = it.cable
    }
    :disconnect(it) => @cables.retain((name, _) => name != it.name)
    :save_activity(it) => @activities[it.name] = it.activity
    :remove_activity(it) => @activities.retain((name, _) => name != it.name)
  }

  applied
}

// What an author sees once a step of theirs has been made, whatever they'd seen in its way.
fn Model.witness(edit self, proposal: Edit, seen: Cables, is_accepted: Bool) {
  if proposal is :connect(it) {
    @cables.retain((name, cable) => name == it.name or not competes(cable, it.cable))
  }

  if @attempt(proposal, seen, [], [], is_accepted) is not none { return }
  match proposal {
    :add_device(_) => _ = @force(proposal, seen, is_accepted: true)
    :replace_device(it) => @devices[it.name] = it.device
    :connect(it) => @cables.retain((name, _) => name != it.name)
    else => panic("no other edit can fail")
  }
}

// An earlier step of the change that's being merged.
data Step { proposal: Edit, is_held: Bool }

// The first end of a connection whose device the change last tried in vain to add or replace.
fn held_end(earlier: [Step], proposal: Edit) -> Name? {
  :connect(laid) = proposal else return none
  for name in [laid.cable.from.device, laid.cable.to.device] {
    latest = earlier.last_where(step => {
      step.proposal is :add_device(_) | :replace_device(_) and wish_of(step.proposal).0 == name
    })

    if latest?.is_held == true { return name }
  }

  none
}

// Returns none if the edit has to be held.
fn Model.attempt(
  edit self,
  proposal: Edit,
  seen: Cables,
  unseen: [Name],
  earlier: [Step],
  is_accepted: Bool,
) -> Verdict? {
  (name, wish) = wish_of(proposal)
  var tried = copy self
  forced = tried.force(proposal, seen, is_accepted)
  if @part(name) == wish and tried.cables == @cables { return :unchanged }
  if held_end(earlier, proposal) is not none { return none }
  applied = try forced
  if unseen.any(it => it == name or tried.part(it) != @part(it)) { return none }
  self = tried
  :applied(applied)
}

// `missed` runs from the change's base to the latest revision.
fn merged(missed: [Model], change: Change) -> (Model, List<Verdict>) {
  seen = missed[0]
  unseen = random_edits.names.filter(name => missed.any(it => it.part(name) != seen.part(name)))
  var model = copy missed[missed.size - 1], verdicts = List<Verdict>(), steps = List<Step>()
  var view = copy seen
  model.alternatives.retain((id, _) => not (seen.alternatives.has(id) and change.discard.has(id)))
  for id in change.accept {
    if not (seen.alternatives.has(id) and model.alternatives.has(id)) {
      verdicts.push(:no_such_alternative)
      continue
    }

    proposal = seen.alternatives[id]
    cables = seen.cables_seen.get(id) else Cables()
    verdict = model.attempt(proposal, cables, unseen, steps, is_accepted: true)
    if verdict is not none {
      model.alternatives.retain((other, _) => other != id)
      view.witness(proposal, cables, is_accepted: true)
    }

    verdicts.push(verdict else :held(id))
    steps.push(Step { proposal, is_held: verdict is none })
  }

  for proposal in change.edits {
    cables = if proposal is :replace_device(_) { copy view.cables } else { Cables() }
    verdict = model.attempt(proposal, cables, unseen, steps, is_accepted: false)
    verdicts.push(verdict else :held(model.set_aside(proposal)))
    if verdict is none {
      model.cables_seen[model.last_id] = cables
    } else {
      view.witness(proposal, cables, is_accepted: false)
    }

    steps.push(Step { proposal, is_held: verdict is none })
  }

  (model, verdicts)
}

// Up to three ids, which may be repeated, gone, or not yet given out.
fn some_ids(edit rng: random.Rng, model: Model) -> List<Int> {
  ids = model.alternatives.keys().last_items(6) + [model.last_id + 1, rng.below(model.last_id + 1)]
  List.filled_by(rng.below(4), _ => ids[rng.below(ids.size)])
}

// Merges a change into the plan and into the model, which has to agree, and adds its new revision.
fn check_merge(edit plan: Plan, edit revisions: List<Model>, change: Change) {
  outcomes = plan.merge(change)
  (model, verdicts) = merged(revisions[change.base..], change)
  expect outcomes.accepted.map(verdict_of) == verdicts[..change.accept.size]
  expect outcomes.edits.map(verdict_of) == verdicts[change.accept.size..]
  expect plan.wiring.devices == model.devices and plan.wiring.cables == model.cables
  expect plan.activities == model.activities
  expect Map.of_pairs(plan.alternatives.map((id, it) => (id, copy it.proposal)))
    == model.alternatives
  revisions.push(model)
}

// Merges the edits `first`, and then 29 changes whose edits come from `draw`.
fn check_merges(seed: u64, first: [Edit], draw: fn(edit random.Rng) -> Edit) {
  var rng = random.new(seed), plan = Plan.empty(), revisions: List<Model> = [Model {}]
  check_merge(edit plan, edit revisions, Change { id: "first", base: 0, edits: copy first })
  for _ in 0..29 {
    model = revisions[plan.revision]
    change = Change {
      id: "next",
      base: max(plan.revision - rng.below(4), 0),
      discard: if rng.below(3) == 0 { some_ids(edit rng, model) } else { [] },
      accept: some_ids(edit rng, model),
      edits: List.filled_by(rng.below(6), _ => draw(edit rng)),
    }

    check_merge(edit plan, edit revisions, change)
  }
}

test "a whole change is merged as the model says" (seed: u64) {
  check_merges(seed, random_edits.four_devices(), random_edits.draw)
}

test "people who all rewire one receiver are merged as the model says" (seed: u64) {
  check_merges(seed, random_edits.wired_receiver(), random_edits.draw_rewiring)
}

test "a cable that's laid again as it is keeps its turn for a free port" {
  var plan = Plan.empty(), revisions: List<Model> = [Model {}]
  wired = Change { id: "first", base: 0, edits: random_edits.wired_receiver() }
  for change in [wired, Change { id: "missed", base: 1 }] {
    check_merge(edit plan, edit revisions, change)
  }

  // `red` was laid before `green`, so it takes "5". That makes it the cable that the entry means.
  renamed = samples.receiver("5 4 3", "1 2")
  rewiring = [
    samples.connect("red", "b.1", "a.1"),
    samples.replace_device("a", renamed),
    samples.replace_device("a", renamed, samples.listed("5:3")),
  ]

  change = Change { id: "again", base: each(1, 2), edits: copy rewiring }
  check_merge(edit plan, edit revisions, change)
  expect plan.wiring.cables["red"].to.port == "3" and plan.wiring.cables["green"].to.port == "4"
}

// Up to six of eight names in any order, of which a few are optical.
fn crowded_ports(edit rng: random.Rng) -> Ports {
  var names = List.filled_by(8, number => Name("{number}"))
  rng.shuffle(edit names)
  var ports = Map<Name, Name>()
  for name in names[..4 + rng.below(3)] {
    ports[name] = if rng.below(5) == 0 { "optical" } else { "hdmi" }
  }

  ports
}

fn crowded_device(edit rng: random.Rng) -> Device {
  plain = Device { inputs: crowded_ports(edit rng), outputs: crowded_ports(edit rng) }
  random_edits.with_any_zones(edit rng, plain)
}

fn reversed(entries: NewPorts) -> NewPorts {
  Map.of_pairs(entries.map((from, to) => (from, to)).reversed())
}

// The random edits seldom fill a device, which is when its cables get in each other's way.
test "a full device is replaced as the model says, whatever the order of entries" (seed: u64) {
  var rng = random.new(seed)
  was = crowded_device(edit rng)
  far = Device { inputs: was.outputs, outputs: was.inputs }
  wired = [samples.add_device("a", was), samples.add_device("b", far)]
    + was.inputs.map((port, _) => samples.connect("in {port}", "b.{port}", "a.{port}"))
    + was.outputs.map((port, _) => samples.connect("out {port}", "a.{port}", "b.{port}"))
  first = Change { id: "first", base: 0, edits: wired }
  (before, _) = receipt.work_out(Plan.empty(), first)

  now = if rng.below(3) == 0 { copy was } else { crowded_device(edit rng) }
  inputs = random_edits.any_entries(edit rng, now.inputs)
  outputs = random_edits.any_entries(edit rng, now.outputs)
  var answers = Set<Text>()
  for listed in [
    ListedPorts { inputs, outputs },
    ListedPorts { inputs: reversed(inputs), outputs: reversed(outputs) },
  ] {
    change = Change { id: "next", base: 1, edits: [samples.replace_device("a", now, listed)] }
    (after, given) = receipt.work_out(before, change)
    (model, verdicts) = merged([merged([Model {}], first).0], change)
    expect given.edits.map(verdict_of) == verdicts and after.wiring.cables == model.cables
    answers.add(json.encode(given) + json.encode(receipt.contents_of(after)))
  }

  expect answers.size == 1
}
