// Replaces a device, and finds its cables ports in the new one. A cable is "listed" if it's in one
// of the old ports that the replacement's `ports` name.
part of wiring

// The port of a new device that stands for each port of the old one, on one side. No device has
// more than 64 to give.
pub type NewPorts = Map<Name, Name>
  where it.size <= 64 and it.all((a, for_a) => it.all((b, for_b) => a == b or for_a != for_b)),
    "can only give each of the new device's ports once"

pub data ListedPorts { inputs: NewPorts = Map(), outputs: NewPorts = Map() }
pub ListedPorts is Json { omits_defaults = true }

// Puts `device` in place of the one that has this name, and returns the cables that it has no port
// for. A listed cable goes to the port that's named for it, or nowhere. Any other stays in the port
// of the same name if that's left and suits it, and the rest share what's left then. None moves to
// another zone.
pub fn Wiring.replace_device(
  edit self,
  name: Name,
  device: Device,
  listed: ListedPorts = ListedPorts {},
) -> Map<Name, Cable> {
  require @devices.has(name)
  claim identical(@devices.get(name), some(device))
  claim every other: Name {
    other == name or identical(@devices.get(other), (old @devices).get(other))
  }

  // Every cable is either still plugged in between the same devices, or returned, and never both.
  claim every cable_name, was in old @cables {
    if @cables.get(cable_name) is some(now) {
      is_same_but_at(name, was, now) and not result.has(cable_name)
    } else {
      identical(result.get(cable_name), some(was))
    }
  }

  // Only its own cables are returned, and no cable appears from nowhere.
  claim every cable_name, cable in result { (old @cables).has(cable_name) and cable.touches(name) }
  claim every cable_name, _ in @cables { (old @cables).has(cable_name) }

  // A cable in a listed port is in the port that's named for it, or in none.
  claim every cable_name, was in old @cables {
    if listed.port_for(name, was) is some(port) and @cables.get(cable_name) is some(now) {
      now.port_at(name) == port
    }
  }

  // It's there if the connector and the zone allow, whatever other cable wanted that port.
  claim every cable_name, was in old @cables {
    if device.moved_as_listed((old @devices)[name], name, listed, was) is some(moved) {
      identical(@cables.get(cable_name), some(moved))
    }
  }

  // Any other that still fits where it was isn't moved, unless one of those is now in its port.
  claim every cable_name, was in old @cables {
    if fits(@devices, was) and listed.port_for(name, was) is none {
      identical(@cables.get(cable_name), some(was)) or any other_name, other in old @cables {
        listed.port_for(name, other) is not none
          and @cables.get(other_name) is some(now)
          and now.shares_a_port(was)
      }
    }
  }

  // A caller can tell beforehand which cables it will disturb.
  claim every cable_name, was in old @cables {
    (old self).loosened_by(name, device, listed).has(cable_name)
      or identical(@cables.get(cable_name), some(was))
  }

  // A cable that's moved to another output stays in its zone.
  claim every cable_name, was in old @cables {
    if @cables.get(cable_name) is some(now) and now.from != was.from {
      device.zone_of(now.from.port) == (old @devices)[name].zone_of(was.from.port)
    }
  }

  // A cable is only returned if the new device is left with no port that it may go in.
  claim every cable_name, cable in result {
    every port in device.ports_for((old @devices)[name], name, cable) {
      (listed.port_for(name, cable) is some(named) and named != port)
        or not @has_room_for(cable_name, cable.in_port(name, port))
    }
  }

  (earlier, loose) = @swap_and_move_listed(name, device, listed)
  unlisted = loose.filter((_, cable) => listed.port_for(name, cable) is none)
  @reseat_all(unlisted, name, earlier, device)

  // For the last claim: each unlisted cable that's left out has had its turn at the free ports.
  prove every each, cable in loose {
    if listed.port_for(name, cable) is none { identical(unlisted.get(each), some(cable)) }
  }

  loose.filter((cable_name, _) => not @cables.has(cable_name))
}

// ## Where one cable can go

fn Cable.port_at(self, device: Name) -> Name {
  if @from.device == device { @from.port } else { @to.port }
}

// The new port that's named for a cable, if it's in a listed port of `device`.
fn ListedPorts.port_for(self, device: Name, cable: Cable) -> Name? {
  if cable.from.device == device { return @outputs.get(cable.from.port) }
  if cable.to.device == device { @inputs.get(cable.to.port) } else { none }
}

// The same cable, with its end at `device` moved to `port`.
fn Cable.in_port(self, device: Name, port: Name) -> Cable {
  if @from.device == device {
    Cable { ..self, from: End { device, port } }
  } else {
    Cable { ..self, to: End { device: @to.device, port } }
  }
}

// The ports that a cable may move to when this device replaces `earlier`, which is called `name`:
// any input, or any output in the zone that the cable is in.
fn Device.ports_for(self, earlier: Device, name: Name, cable: Cable) -> List<Name> {
  claim every port: Name {
    result.has(port)
      == if cable.from.device == name {
        @outputs.has(port) and @zone_of(port) == earlier.zone_of(cable.from.port)
      } else {
        @inputs.has(port)
      }
  }

  if cable.from.device != name { return @inputs.keys() }
  zone = earlier.zone_of(cable.from.port)
  @outputs.keys().filter(port => @zone_of(port) == zone)
}

// A listed cable of `earlier` in the port that's named for it, unless it can't move there.
fn Device.moved_as_listed(
  self,
  earlier: Device,
  name: Name,
  listed: ListedPorts,
  cable: Cable,
) -> Cable? {
  claim (result is not none)
    == (listed.port_for(name, cable) is some(named)
      and if cable.from.device == name {
        @outputs.get(named) == earlier.outputs.get(cable.from.port)
          and @zone_of(named) == earlier.zone_of(cable.from.port)
      } else {
        @inputs.get(named) == earlier.inputs.get(cable.to.port)
      })

  port = try listed.port_for(name, cable)
  if cable.from.device == name and @zone_of(port) != earlier.zone_of(cable.from.port) {
    return none
  }

  moved = cable.in_port(name, port)
  if @connector_for(name, moved) == earlier.connector_for(name, cable) { moved } else { none }
}

// Whether `now` is the cable `was`, with nothing changed but its port at `device`.
spec fn is_same_but_at(device: Name, was: Cable, now: Cable) -> Bool {
  identical(now.carries, was.carries)
    and now.from.device == was.from.device
    and now.to.device == was.to.device
    and (was.from.device == device or now.from == was.from)
    and (was.to.device == device or now.to == was.to)
}

// A listed cable that can't move doesn't fit the port that's named, if that's in its zone.
proof fn unmoved_cable_misfits(
  was: Map<Name, Device>,
  now: Map<Name, Device>,
  name: Name,
  listed: ListedPorts,
  cable: Cable,
) {
  require was.has(name), now.has(name), fits(was, cable)
  require every other: Name { other == name or identical(now.get(other), was.get(other)) }
  claim if now[name].moved_as_listed(was[name], name, listed, cable) is none
      and listed.port_for(name, cable) is some(port)
      and (cable.from.device != name
        or now[name].zone_of(port) == was[name].zone_of(cable.from.port)) {
    not fits(now, cable.in_port(name, port))
  }
}

// ## First the listed cables are moved

// The listed cables as they would be moved, if `device` replaced the one called `name`.
fn Wiring.listed_moves(self, name: Name, device: Device, listed: ListedPorts) -> Map<Name, Cable> {
  require @devices.has(name)
  claim every each: Name {
    if @cables.get(each) is some(cable) {
      identical(result.get(each), device.moved_as_listed(@devices[name], name, listed, cable))
    } else {
      not result.has(each)
    }
  }

  claim every each, moved in result {
    @cables.get(each) is some(was)
      and was.touches(name)
      and is_same_but_at(name, was, moved)
      and listed.port_for(name, was) == moved.port_at(name)
      and device.connector_for(name, moved) == @devices[name].connector_for(name, was)
  }

  claim share_no_port(result)

  earlier = @devices[name]
  var moves = Map<Name, Cable>()
  for cable_name, cable in @cables {
    if device.moved_as_listed(earlier, name, listed, cable) is some(moved) {
      moves[cable_name] = moved
    }
  }

  moves
}

// The cables that would leave their ports in that replacement.
pub fn Wiring.loosened_by(self, name: Name, device: Device, listed: ListedPorts) -> Set<Name> {
  claim every each: Name {
    result.has(each)
      == (@devices.get(name) is some(was)
        and @cables.get(each) is some(cable)
        and cable.touches(name)
        and (was.connector_for(name, cable) != device.connector_for(name, cable)
          or if listed.port_for(name, cable) is some(port) {
            port != cable.port_at(name)
          } else {
            any _, other in @cables {
              device.moved_as_listed(was, name, listed, other) is some(moved)
                and moved.shares_a_port(cable)
            }
          }))
  }

  // So no cable that stays is in a listed one's way.
  claim if @devices.get(name) is some(was) {
    every each, cable in @cables {
      result.has(each) or every other_name, other in @cables {
        if device.moved_as_listed(was, name, listed, other) is some(moved) {
          other_name == each or not moved.shares_a_port(cable)
        }
      }
    }
  }

  earlier = @devices.get(name) else return Set()
  moves = @listed_moves(name, device, listed)
  var loose = Set<Name>()
  for cable_name, cable in @cables {
    if not cable.touches(name) { continue }
    must_leave = if listed.port_for(name, cable) is some(port) {
      port != cable.port_at(name)
    } else {
      moves.any((_, other) => other.shares_a_port(cable))
    }

    prove moves.any((_, other) => other.shares_a_port(cable)) == any _, other in @cables {
      device.moved_as_listed(earlier, name, listed, other) is some(moved)
        and moved.shares_a_port(cable)
    }

    if must_leave or earlier.connector_for(name, cable) != device.connector_for(name, cable) {
      loose.add(cable_name)
    }
  }

  // A cable that's listed for its own port is in no other's way, since no port is given twice.
  prove every each, cable in @cables {
    if listed.port_for(name, cable) == cable.port_at(name) {
      every other_name, moved in moves { other_name == each or not moved.shares_a_port(cable) }
    }
  }

  loose
}

// Changes the device, and plugs in the listed cables that can move. Returns the old device, and
// every cable that was loosened, as it was.
fn Wiring.swap_and_move_listed(
  edit self,
  name: Name,
  device: Device,
  listed: ListedPorts,
) -> (Device, Map<Name, Cable>) {
  proved require @devices.has(name)
  claim identical(some(result.0), (old @devices).get(name))
  claim identical(@devices.get(name), some(device))
  claim every other: Name {
    other == name or identical(@devices.get(other), (old @devices).get(other))
  }

  claim every each: Name {
    if (old self).loosened_by(name, device, listed).has(each) {
      identical(result.1.get(each), (old @cables).get(each))
    } else {
      not result.1.has(each)
    }
  }

  claim every each: Name {
    if (old @cables).get(each) is some(was)
        and device.moved_as_listed(result.0, name, listed, was) is some(moved) {
      identical(@cables.get(each), some(moved))
    } else if result.1.has(each) {
      not @cables.has(each)
    } else {
      identical(@cables.get(each), (old @cables).get(each))
    }
  }

  // An unlisted cable that fits where it was only leaves to make way for a listed one.
  claim every each, was in old @cables {
    if result.1.has(each) and fits(@devices, was) and listed.port_for(name, was) is none {
      any _, other in old @cables {
        device.moved_as_listed(result.0, name, listed, other) is some(moved)
          and moved.shares_a_port(was)
      }
    }
  }

  // A listed cable is only left out if it doesn't fit the port that's named, or may not go there.
  claim every each, was in result.1 {
    if not @cables.has(each)
        and listed.port_for(name, was) is some(port)
        and device.ports_for(result.0, name, was).has(port) {
      not fits(@devices, was.in_port(name, port))
    }
  } by {
    unmoved_cable_misfits(old @devices, @devices, name, listed, was)
  }

  moves = @listed_moves(name, device, listed)
  loosened = @loosened_by(name, device, listed)
  (earlier, loose) = @swap_device(name, device, loosened)

  // The cables that are left are as they were, so `loosened_by` has made the room that's needed.
  prove every each, cable in @cables {
    not loosened.has(each) and identical((old @cables).get(each), some(cable))
  }

  @plug_all(moves)
  (earlier, loose)
}

// ## Then the others take what's left

// Plugs a loose cable into the first port of `device` that's free and suits it, if there is one.
fn Wiring.reseat(edit self, name: Name, cable: Cable, device: Name, ports: [Name]) -> Bool {
  require cable.touches(device), not @cables.has(name)

  claim if result {
    @cables.get(name) is some(now)
      and is_same_but_at(device, cable, now)
      and (cable.from.device != device or ports.has(now.from.port))
  } else {
    identical(self, old self)
      and every port in ports { not @has_room_for(name, cable.in_port(device, port)) }
  }

  claim every other: Name {
    other == name or identical(@cables.get(other), (old @cables).get(other))
  }

  claim identical(@devices, old @devices)

  // It takes up room, and frees none.
  claim every other: Name {
    every wanted: Cable {
      if @has_room_for(other, wanted) { (old self).has_room_for(other, wanted) }
    }
  }

  for port in ports {
    if @plug(name, cable.in_port(device, port)) is none { return true }
  }

  false
}

// Reseats each loose cable in turn, now that `device` has replaced `earlier`.
fn Wiring.reseat_all(
  edit self,
  loose: Map<Name, Cable>,
  name: Name,
  earlier: Device,
  device: Device,
) {
  proved require every each, cable in loose { cable.touches(name) and not @cables.has(each) }
  claim identical(@devices, old @devices)
  claim every each: Name {
    if loose.get(each) is some(was) {
      if @cables.get(each) is some(now) {
        is_same_but_at(name, was, now)
          and (was.from.device != name
            or device.zone_of(now.from.port) == earlier.zone_of(was.from.port))
      } else {
        every port in device.ports_for(earlier, name, was) {
          not @has_room_for(each, was.in_port(name, port))
        }
      }
    } else {
      identical(@cables.get(each), (old @cables).get(each))
    }
  }

  for cable_name, cable in loose {
    invariant every each: Name {
      if loose.get(each) is some(was) and not _rest.has(each) {
        if @cables.get(each) is some(now) {
          is_same_but_at(name, was, now)
            and (was.from.device != name
              or device.zone_of(now.from.port) == earlier.zone_of(was.from.port))
        } else {
          every port in device.ports_for(earlier, name, was) {
            not @has_room_for(each, was.in_port(name, port))
          }
        }
      } else {
        identical(@cables.get(each), (old @cables).get(each))
      }
    }

    _ = @reseat(cable_name, cable, name, device.ports_for(earlier, name, cable))
  }
}
