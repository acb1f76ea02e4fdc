// What the author of a change saw of the wiring, and so which cables their `ports` mean.
import ./edits { Edit, NamedDevice, Replacement }
import ./wiring { Cable, End, ListedPorts, Name, NewPorts, Wiring }

// The port of a device that each of some cables is meant for, by the cable's name. Unlike an edit's
// `ports`, this means the same however the cables are moved.
pub data Places { inputs: Map<Name, Name> = Map(), outputs: Map<Name, Name> = Map() }

// The places that an edit names for the cables, if this is the wiring that its author sees.
fn places_named(proposal: Edit, seen: Wiring) -> Places {
  :replace_device(Replacement { name, ports: some(listed), .. }) = proposal else return Places {}
  Places {
    inputs: by_cable(listed.inputs, plugged_into(seen, name, :input)),
    outputs: by_cable(listed.outputs, plugged_into(seen, name, :output)),
  }
}

// The places that a device's cables have now.
pub fn places_in(wiring: Wiring, device: Name) -> Places {
  Places {
    inputs: plugged_into(wiring, device, :input),
    outputs: plugged_into(wiring, device, :output),
  }
}

// The edit with the `ports` that take the cables to their places from where they are `now`.
pub fn as_meant(proposal: Edit, places: Places, now: Wiring) -> Edit {
  (name, device, listed) = match proposal {
    :replace_device(it) if it.ports is not none => (it.name, it.device, it.listed())
    :add_device(it) if places != (Places {}) and now.devices.has(it.name) =>
      (it.name, it.device, ListedPorts {})
    else => return proposal
  }

  ports = ListedPorts {
    inputs: by_port(places.inputs, listed.inputs, plugged_into(now, name, :input)),
    outputs: by_port(places.outputs, listed.outputs, plugged_into(now, name, :output)),
  }

  :replace_device(Replacement { name, device, ports })
}

type Side = input | output

// The port of each cable on one side of a device.
fn plugged_into(wiring: Wiring, device: Name, side: Side) -> Map<Name, Name> {
  var plugged = Map<Name, Name>()
  for name, cable in wiring.cables {
    end = if side is :input { cable.to } else { cable.from }
    if end.device == device { plugged[name] = end.port }
  }

  plugged
}

fn by_cable(listed: NewPorts, plugged: Map<Name, Name>) -> Map<Name, Name> {
  var places = Map<Name, Name>()
  for cable, port in plugged {
    if listed.get(port) is some(place) { places[cable] = place }
  }

  places
}

// An entry of `listed` that has no cable here is kept, unless its port holds another entry's.
fn by_port(places: Map<Name, Name>, listed: NewPorts, plugged: Map<Name, Name>) -> NewPorts {
  var entries = Map<Name, Name>(), taken = Set<Name>()
  for cable, port in plugged {
    if places.get(cable) is some(place) {
      entries[port] = place
      taken.add(place)
    }
  }

  for port, place in listed {
    if not taken.has(place) and not entries.has(port) { entries[port] = place }
  }

  entries
}

// What an author sees: the wiring at their base, after their change's steps that have been made.
pub type Sight =
  | latest  // That's how the plan is wired.
  | earlier(Wiring)
  | forgotten(Set<Name>)  // It's too old to tell, but they see all but these cables as they are.

// The places that an edit names, or none if there's no telling.
pub fn Sight.places_for(self, proposal: Edit, now: Wiring) -> Places? {
  match self {
    :latest => places_named(proposal, now)
    :earlier(seen) => places_named(proposal, seen)
    :forgotten(unknown) => {
      is_in_doubt = proposal is :replace_device(it)
        and it.ports is not none
        and now.cables.any((name, cable) => cable.touches(it.name) and unknown.has(name))
      if is_in_doubt { none } else { places_named(proposal, now) }
    }
  }
}

// Follows a step that has been made, which has left the plan wired as it is `now`.
pub fn Sight.follow(edit self, proposal: Edit, places: Places, now: Wiring, is_accepted: Bool) {
  match edit self {
    :latest => {}
    :earlier(seen) => force(edit seen, as_meant(proposal, places, seen), is_accepted)
    :forgotten(unknown) => match proposal {
      :connect(it) => unknown.swap_remove(it.name)

      // Where the author saw these cables go depends on where they saw the others.
      :add_device(NamedDevice { name, .. })
        | :replace_device(Replacement { name, .. }) => for cable_name, cable in now.cables {
          if cable.touches(name) { unknown.add(cable_name) }
        }
      :remove_device(_) | :disconnect(_) | :save_activity(_) | :remove_activity(_) => {}
    }
  }
}

// The edit has been made in the plan, so whatever would be in its way here has since gone.
fn force(edit seen: Wiring, proposal: Edit, is_accepted: Bool) {
  match proposal {
    :add_device(it) => if not seen.add_device(it.name, it.device) {
      _ = seen.replace_device(it.name, it.device)
    }
    :replace_device(it) => if not seen.add_device(it.name, it.device) {
      _ = seen.replace_device(it.name, it.device, it.listed())
    }
    :remove_device(it) => _ = seen.remove_device(it.name)
    :connect(it) => force_cable(edit seen, it.name, it.cable, is_accepted)
    :disconnect(it) => seen.unplug(it.name)
    :save_activity(_) | :remove_activity(_) => {}
  }
}

// This leaves the cables in the order that the plan would, since that settles which gets a free
// port.
fn force_cable(edit seen: Wiring, name: Name, cable: Cable, is_accepted: Bool) {
  if seen.cables.get(name) == cable { return }
  if is_accepted and seen.misfit(cable) is none { return seen.plug_over(name, cable) }
  for other, _ in seen.in_the_way(name, cable) {
    if other != name { seen.unplug(other) }
  }

  // If one of its ports is newer than the base, it's left out, and an entry finds it where it is.
  if seen.plug(name, cable) is not none { seen.unplug(name) }
}
