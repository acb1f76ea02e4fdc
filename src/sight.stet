// What the author of a change saw of the wiring, and so which cables their `ports` mean.
import ./edits { Edit, NamedDevice, Replacement }
import ./plan
import ./wiring { Cable, Device, End, ListedPorts, Name, NewPorts, Wiring }

// The port of a device that each of some cables is meant for, by the cable's name. Unlike an edit's
// `ports`, this means the same however the cables are moved.
pub data Places { inputs: Map<Name, Name> = Map(), outputs: Map<Name, Name> = Map() }

// The places that an edit names for the cables, if this is the wiring that its author sees.
fn places_named(proposal: Edit, seen: Wiring) -> Places {
  claim plan.are_seen_places(proposal, seen, result)

  :replace_device(Replacement { name, ports: some(listed), .. }) = proposal else return Places {}
  Places {
    inputs: by_cable(listed.inputs, plugged_into(seen, name, :input)),
    outputs: by_cable(listed.outputs, plugged_into(seen, name, :output)),
  }
}

// The places that a device's cables have now.
pub fn places_in(wiring: Wiring, device: Name) -> Places {
  Places {
    inputs: plugged_into(wiring, device, :input),
    outputs: plugged_into(wiring, device, :output),
  }
}

// The edit with the `ports` that take the cables to their places from where they are `now`.
pub fn as_meant(proposal: Edit, places: Places, now: Wiring) -> Edit {
  claim plan.is_as_meant(now, proposal, places, result)

  (name, device, listed) = match proposal {
    :replace_device(it) if it.ports is not none => (it.name, it.device, it.listed())
    :add_device(it) if places != (Places {}) and now.devices.has(it.name) =>
      (it.name, it.device, ListedPorts {})
    else => return proposal
  }

  ports = ListedPorts {
    inputs: by_port(places.inputs, listed.inputs, now, name, :input),
    outputs: by_port(places.outputs, listed.outputs, now, name, :output),
  }

  prove every each, cable in now.cables {
    if cable.from.device == name
        and plan.moved_as_meant(now, proposal, places, each, cable) is some(moved) {
      ports.outputs.get(cable.from.port) == moved.from.port
    }
  }

  prove every each, cable in now.cables {
    if cable.to.device == name
        and plan.moved_as_meant(now, proposal, places, each, cable) is some(moved) {
      ports.inputs.get(cable.to.port) == moved.to.port
    }
  }

  :replace_device(Replacement { name, device, ports })
}

type Side = input | output

fn Side.end_of(self, cable: Cable) -> read End {
  if self is :input { cable.to } else { cable.from }
}

// The port of each cable on one side of a device.
fn plugged_into(wiring: Wiring, device: Name, side: Side) -> Map<Name, Name> {
  claim every name: Name {
    if wiring.cables.get(name) is some(cable) and side.end_of(cable).device == device {
      result.get(name) == side.end_of(cable).port
    } else {
      not result.has(name)
    }
  }

  var plugged = Map<Name, Name>()
  for name, cable in wiring.cables {
    end = side.end_of(cable)
    if end.device == device { plugged[name] = end.port }
  }

  plugged
}

fn by_cable(listed: NewPorts, plugged: Map<Name, Name>) -> Map<Name, Name> {
  claim every name: Name {
    if plugged.get(name) is some(port) {
      result.get(name) == listed.get(port)
    } else {
      not result.has(name)
    }
  }

  var places = Map<Name, Name>()
  for cable, port in plugged {
    if listed.get(port) is some(place) { places[cable] = place }
  }

  places
}

// One side's entries for the cables that have places. An entry of `listed` that has no cable here
// is kept, unless its port holds another entry's.
fn by_port(
  places: Map<Name, Name>,
  listed: NewPorts,
  now: Wiring,
  device: Name,
  side: Side,
) -> NewPorts {
  claim every name, cable in now.cables {
    if side.end_of(cable).device == device and places.get(name) is some(place) {
      result.get(side.end_of(cable).port) == place
    }
  }

  claim every name, cable in now.cables {
    if side.end_of(cable).device == device
        and not places.has(name)
        and listed.get(side.end_of(cable).port) is some(place) {
      result.get(side.end_of(cable).port) == place or any other_name, other in now.cables {
        side.end_of(other).device == device and places.get(other_name) == place
      }
    }
  }

  plugged = plugged_into(now, device, side)
  prove every name, port in plugged {
    every other, other_port in plugged { name == other or port != other_port }
  }

  var entries = Map<Name, Name>(), taken = Set<Name>()
  for cable, port in plugged {
    invariant every name, its_port in plugged {
      entries.get(its_port) == if _rest.has(name) { none } else { places.get(name) }
    }

    invariant every place in taken {
      any name, _ in plugged { places.get(name) == place }
    }

    if places.get(cable) is some(place) {
      entries[port] = place
      taken.add(place)
    }
  }

  prove every place in taken {
    any name, cable in now.cables {
      side.end_of(cable).device == device and places.get(name) == place
    }
  }

  prove every name, cable in now.cables {
    if side.end_of(cable).device == device {
      entries.get(side.end_of(cable).port) == places.get(name)
    }
  }

  spec seen = entries
  for port, place in listed {
    invariant every each: Name {
      entries.get(each)
        == if seen.has(each)
            or _rest.has(each)
            or (listed.get(each) is some(it) and taken.has(it)) {
              seen.get(each)
            } else {
              listed.get(each)
            }
    }

    if not taken.has(place) and not entries.has(port) { entries[port] = place }
  }

  entries
}

// What an author sees: the wiring at their base, after their change's steps that have been made.
pub type Sight =
  | latest  // That's how the plan is wired.
  | earlier(Wiring)
  | forgotten(Set<Name>)  // It's too old to tell, but they see all but these cables as they are.

// The places that an edit names, or none if there's no telling.
pub fn Sight.places_for(self, proposal: Edit, now: Wiring) -> Places? {
  claim if result is some(places) {
    plan.are_seen_places(proposal, if self is :earlier(seen) { seen } else { now }, places)
  }

  match self {
    :latest => places_named(proposal, now)
    :earlier(seen) => places_named(proposal, seen)
    :forgotten(unknown) => {
      is_in_doubt = proposal is :replace_device(it)
        and it.ports is not none
        and now.cables.any((name, cable) => cable.touches(it.name) and unknown.has(name))
      if is_in_doubt { none } else { places_named(proposal, now) }
    }
  }
}

// Follows a step that has been made, which has left the plan wired as it is `now`.
pub fn Sight.follow(edit self, proposal: Edit, places: Places, now: Wiring, is_accepted: Bool) {
  claim plan.keeps_sight(old self, self, proposal)

  match edit self {
    :latest => {}
    :earlier(seen) => force(edit seen, as_meant(proposal, places, seen), is_accepted)
    :forgotten(unknown) => match proposal {
      :connect(it) => unknown.swap_remove(it.name)

      // Where the author saw these cables go depends on where they saw the others.
      :add_device(NamedDevice { name, .. })
        | :replace_device(Replacement { name, .. }) => for cable_name, cable in now.cables {
          if cable.touches(name) { unknown.add(cable_name) }
        }
      :remove_device(_) | :disconnect(_) | :save_activity(_) | :remove_activity(_) => {}
    }
  }
}

// The edit has been made in the plan, so whatever would be in its way here has since gone.
fn force(edit seen: Wiring, proposal: Edit, is_accepted: Bool) {
  claim plan.keeps_sight(:earlier(old seen), :earlier(seen), proposal)

  match proposal {
    :add_device(it) => if not seen.add_device(it.name, it.device) {
      _ = seen.replace_device(it.name, it.device)
    }
    :replace_device(it) => if not seen.add_device(it.name, it.device) {
      _ = seen.replace_device(it.name, it.device, it.listed())
    }
    :remove_device(it) => _ = seen.remove_device(it.name)
    :connect(it) => force_cable(edit seen, it.name, it.cable, is_accepted)
    :disconnect(it) => seen.unplug(it.name)
    :save_activity(_) | :remove_activity(_) => {}
  }
}

// This leaves the cables in the order that the plan would, since that settles which gets a free
// port.
fn force_cable(edit seen: Wiring, name: Name, cable: Cable, is_accepted: Bool) {
  claim every other, was in old seen.cables {
    other == name or was.shares_a_port(cable) or identical(seen.cables.get(other), some(was))
  }

  if seen.cables.get(name) == cable { return }
  if is_accepted and seen.misfit(cable) is none { return seen.plug_over(name, cable) }
  for other, _ in seen.in_the_way(name, cable) {
    if other != name { seen.unplug(other) }
  }

  // If one of its ports is newer than the base, it's left out, and an entry finds it where it is.
  if seen.plug(name, cable) is not none { seen.unplug(name) }
}

// A rival takes a device's place, and then the device comes back with the places that its cables
// had. Each cable that the rival left plugged in is where it began.
pub fn displaced_device_gets_its_cables_back(
  began: Wiring,
  name: Name,
  rival: Device,
  listed: ListedPorts,
) -> ProofOnly<Bool> {
  require began.devices.has(name)
  claim result

  var displaced = copy began
  _ = displaced.replace_device(name, rival, listed)
  mine = Edit.add_device(NamedDevice { name, device: began.devices[name] })
  meant = as_meant(mine, places_in(began, name), displaced)
  ports = if meant is :replace_device(it) { it.listed() } else { ListedPorts {} }
  var restored = copy displaced
  _ = restored.replace_device(name, began.devices[name], ports)
  proof_only(
    every each: Name {
      if displaced.cables.has(each) { identical(restored.cables.get(each), began.cables.get(each)) }
    }
  )
}
