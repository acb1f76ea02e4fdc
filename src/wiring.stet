// The accepted devices and cables. Only this module can change them, and it's proved to keep every
// cable in ports of its own.
import format
import json { Json }
import server/store

// People choose the names of devices, ports, cables, connectors, formats and activities.
pub type Name = Text where not it.is_blank() and it.size <= 64, "must have 1 to 64 bytes"

pub type Model = Text where it.char_count() <= 120
pub type Formats = Set<Name> where it.size <= 64, "can have at most 64 formats"

// Each port's connector, by the port's name.
pub type Ports = Map<Name, Name> where it.size <= 64, "can have at most 64 ports"

pub data Conversion { from: Name, to: Name } where from != to, "must change the format"

pub type Conversions = Set<Conversion> where it.size <= 64, "can have at most 64 conversions"

pub type PortNames = Set<Name> where not it.is_empty(), "must name a port"

// A zone selects one of its `inputs`, or any if that's none, and hands it to its outputs alone.
pub data Zone { outputs: PortNames, inputs: PortNames? }

// This is a record of its own so that a device's JSON can leave out `zones`, and no other default.
pub data Zoning { zones: Map<Name, Zone> = Map() }
pub Zoning is Json { omits_defaults = true }

// Its main selection feeds the outputs that are in no zone, and what it shows or plays itself.
pub data Device is Json {
  model: Model = "",
  inputs: Ports = Map(),
  outputs: Ports = Map(),
  sends: Formats = Set(),    // what it can be the source of
  accepts: Formats = Set(),  // what it can show or play
  passes: Formats = Set(),   // what it hands from a selected input to its outputs, unchanged
  converts: Conversions = Set(),
  zoning: format.Flat<Zoning> = format.Flat(Zoning {}),
}
  where are_own_ports(inputs, outputs, zoning.value.zones),
    "can only have its own ports in a zone, and each output in one zone"

fn are_own_ports(inputs: Ports, outputs: Ports, zones: Map<Name, Zone>) -> Bool {
  var taken = Set<Name>()
  for _, zone in zones {
    if zone.inputs is some(ports) and not ports.all(port => inputs.has(port)) { return false }
    for port in zone.outputs {
      if not outputs.has(port) or not taken.add(port) { return false }
    }
  }

  true
}

pub fn Device.zones(self) -> read Map<Name, Zone> { @zoning.value.zones }

// The zone that has this output. It's none if the main selection feeds it.
pub fn Device.zone_of(self, output: Name) -> Name? {
  claim if result is some(name) {
    @zones().get(name) is some(zone) and zone.outputs.has(output)
  } else {
    every _, zone in @zones() { not zone.outputs.has(output) }
  }

  for name, zone in @zones() {
    if zone.outputs.has(output) { return name }
  }

  none
}

// The main selection, whose zone is none, can take any input.
pub fn Device.can_select(self, zone: Name?, input: Name) -> Bool {
  zone is not some(name) or @zones()[name].inputs is not some(ports) or ports.has(input)
}

// One of a device's zones, or else its main selection.
pub data Selection { device: Name, zone: Name? = none }

pub data End is Json { device: Name, port: Name }

// A cable runs from an output to an input. Those are different ports, even if they share a name.
pub data Cable { from: End, to: End, carries: Formats }
  where from.device != to.device, "must join two different devices"

pub Cable is Json

pub fn Cable.shares_a_port(self, other: Cable) -> Bool { @from == other.from or @to == other.to }

// Why a cable can't go where it says.
pub type Obstacle =
  | no_such_output(End)
  | no_such_input(End)
  | different_connectors(Connectors)
  | port_taken(Rivals)

pub data Connectors { output: Name, input: Name }
pub data Rivals { cables: List<Name> }

pub type Wiring {
  pub readonly devices: Map<Name, Device> = Map(),
  pub readonly cables: Map<Name, Cable> = Map(),
}
  // A port never holds two cables.
  // allow(slow-guard): it's only read from the server's own files, and a plan has a quota.
  claim every name, cable in @cables {
    every other_name, other in @cables {
      name == other_name or (cable.from != other.from and cable.to != other.to)
    }
  }
  // Every cable joins an output and an input that exist, and that have the same connector.
  claim every _, cable in @cables { fits(@devices, cable) }

pub Wiring is store.Row

pub fn Wiring.empty() -> Wiring { Wiring {} }

fn misfit(devices: Map<Name, Device>, cable: Cable) -> Obstacle? {
  claim (result is none)
    == (devices.get(cable.from.device) is some(source)
      and devices.get(cable.to.device) is some(target)
      and source.outputs.has(cable.from.port)
      and source.outputs.get(cable.from.port) == target.inputs.get(cable.to.port))

  source = devices.get(cable.from.device) else return :no_such_output(cable.from)
  output = source.outputs.get(cable.from.port) else return :no_such_output(cable.from)
  target = devices.get(cable.to.device) else return :no_such_input(cable.to)
  input = target.inputs.get(cable.to.port) else return :no_such_input(cable.to)
  if output == input { none } else { :different_connectors(Connectors { output, input }) }
}

fn fits(devices: Map<Name, Device>, cable: Cable) -> Bool { misfit(devices, cable) is none }

// Returns false, and changes nothing, if the name is taken.
pub fn Wiring.add_device(edit self, name: Name, device: Device) -> Bool {
  claim result == not (old @devices).has(name)
  claim if result { identical(@devices.get(name), some(device)) }
  claim every other, was in old @devices { identical(@devices.get(other), some(was)) }
  claim identical(@cables, old @cables)

  if @devices.has(name) { return false }
  @devices[name] = device
  true
}

// Whether both of the cable's ports exist, suit it and are free of other cables.
pub spec fn Wiring.has_room_for(self, name: Name, cable: Cable) -> Bool {
  fits(@devices, cable) and every other_name, other in @cables {
    other_name == name or (other.from != cable.from and other.to != cable.to)
  }
}

// Lays a cable, or moves the one that has this name. If something is in the way, it returns that
// and changes nothing.
pub fn Wiring.plug(edit self, name: Name, cable: Cable) -> Obstacle? {
  claim (result is none) == (old self).has_room_for(name, cable)
  claim if result is none {
    identical(@cables.get(name), some(cable))
  } else {
    identical(self, old self)
  }

  claim every other: Name {
    other == name or identical(@cables.get(other), (old @cables).get(other))
  }

  claim identical(@devices, old @devices)

  if misfit(@devices, cable) is some(obstacle) { return obstacle }
  rivals = @cables.filter((other_name, other) => other_name != name and other.shares_a_port(cable))
  if not rivals.is_empty() { return :port_taken(Rivals { cables: rivals.keys() }) }
  @cables[name] = cable
  none
}

pub fn Wiring.misfit(self, cable: Cable) -> Obstacle? { misfit(@devices, cable) }

// The cables that would have to come out for this one to go in, including any that has its name.
pub fn Wiring.in_the_way(self, name: Name, cable: Cable) -> Map<Name, Cable> {
  @cables.filter((other_name, other) => other_name == name or other.shares_a_port(cable))
}

// Lays a cable in place of those that are in its way.
pub fn Wiring.plug_over(edit self, name: Name, cable: Cable) {
  require @misfit(cable) is none
  claim identical(@cables.get(name), some(cable))
  claim every other_name, other in old @cables {
    (old self).in_the_way(name, cable).has(other_name)
      or identical(@cables.get(other_name), some(other))
  }

  claim identical(@devices, old @devices)

  @cables.retain((_, other) => not other.shares_a_port(cable))
  @cables[name] = cable
}

pub fn Wiring.unplug(edit self, name: Name) {
  claim not @cables.has(name)
  claim every other: Name {
    other == name or identical(@cables.get(other), (old @cables).get(other))
  }

  claim identical(@devices, old @devices)

  // This keeps the others in order, since their order settles ties between routes.
  @cables.retain((other, _) => other != name)
}

// ## Replacing and removing a device

pub fn Cable.touches(self, device: Name) -> Bool { @from.device == device or @to.device == device }

fn Cable.port_at(self, device: Name) -> Name {
  if @from.device == device { @from.port } else { @to.port }
}

// The port of a new device that stands for each port of the old one, on one side. No device has
// more than 64 to give.
pub type NewPorts = Map<Name, Name>
  where it.size <= 64 and it.all((a, for_a) => it.all((b, for_b) => a == b or for_a != for_b)),
    "can only give each of the new device's ports once"

pub data ListedPorts { inputs: NewPorts = Map(), outputs: NewPorts = Map() }
pub ListedPorts is Json { omits_defaults = true }

// The new port that's named for a cable, if it's in a listed port of `device`.
fn ListedPorts.port_for(self, device: Name, cable: Cable) -> Name? {
  if cable.from.device == device { return @outputs.get(cable.from.port) }
  if cable.to.device == device { @inputs.get(cable.to.port) } else { none }
}

// The same cable, with its end at `device` moved to `port`.
fn Cable.in_port(self, device: Name, port: Name) -> Cable {
  if @from.device == device {
    Cable { ..self, from: End { device, port } }
  } else {
    Cable { ..self, to: End { device: @to.device, port } }
  }
}

// The ports that a cable may move to when this device replaces `earlier`, which is called `name`:
// any input, or any output in the zone that the cable is in.
fn Device.ports_for(self, earlier: Device, name: Name, cable: Cable) -> List<Name> {
  claim every port: Name {
    result.has(port)
      == if cable.from.device == name {
        @outputs.has(port) and @zone_of(port) == earlier.zone_of(cable.from.port)
      } else {
        @inputs.has(port)
      }
  }

  if cable.from.device != name { return @inputs.keys() }
  zone = earlier.zone_of(cable.from.port)
  @outputs.keys().filter(port => @zone_of(port) == zone)
}

fn Device.connector_for(self, name: Name, cable: Cable) -> Name? {
  if cable.from.device == name { @outputs.get(cable.from.port) } else { @inputs.get(cable.to.port) }
}

// A listed cable of `earlier` in the port that's named for it, unless it can't move there.
fn Device.listed_place(
  self,
  earlier: Device,
  name: Name,
  listed: ListedPorts,
  cable: Cable,
) -> Cable? {
  claim (result is not none)
    == (listed.port_for(name, cable) is some(named)
      and if cable.from.device == name {
        @outputs.get(named) == earlier.outputs.get(cable.from.port)
          and @zone_of(named) == earlier.zone_of(cable.from.port)
      } else {
        @inputs.get(named) == earlier.inputs.get(cable.to.port)
      })

  port = try listed.port_for(name, cable)
  if cable.from.device == name and @zone_of(port) != earlier.zone_of(cable.from.port) {
    return none
  }

  moved = cable.in_port(name, port)
  if @connector_for(name, moved) == earlier.connector_for(name, cable) { moved } else { none }
}

// A listed cable that has no place doesn't fit the port that's named, if that's in its zone.
proof fn unplaced_cable_misfits(
  was: Map<Name, Device>,
  now: Map<Name, Device>,
  name: Name,
  listed: ListedPorts,
  cable: Cable,
) {
  require was.has(name), now.has(name), fits(was, cable)
  require every other: Name { other == name or identical(now.get(other), was.get(other)) }
  claim if now[name].listed_place(was[name], name, listed, cable) is none
      and listed.port_for(name, cable) is some(port)
      and (cable.from.device != name
        or now[name].zone_of(port) == was[name].zone_of(cable.from.port)) {
    not fits(now, cable.in_port(name, port))
  }
}

spec fn share_no_port(cables: Map<Name, Cable>) -> Bool {
  every name, cable in cables {
    every other_name, other in cables { name == other_name or not cable.shares_a_port(other) }
  }
}

// Where the listed cables would go if `device` took the place of the one called `name`.
fn Wiring.listed_places(self, name: Name, device: Device, listed: ListedPorts) -> Map<Name, Cable> {
  require @devices.has(name)
  claim every each: Name {
    if @cables.get(each) is some(cable) {
      identical(result.get(each), device.listed_place(@devices[name], name, listed, cable))
    } else {
      not result.has(each)
    }
  }

  claim every each, place in result {
    @cables.get(each) is some(was)
      and was.touches(name)
      and is_same_but_at(name, was, place)
      and listed.port_for(name, was) == place.port_at(name)
      and device.connector_for(name, place) == @devices[name].connector_for(name, was)
  }

  claim share_no_port(result)

  earlier = @devices[name]
  var places = Map<Name, Cable>()
  for cable_name, cable in @cables {
    if device.listed_place(earlier, name, listed, cable) is some(moved) {
      places[cable_name] = moved
    }
  }

  places
}

// The cables that would leave their ports in that replacement.
pub fn Wiring.loosened_by(self, name: Name, device: Device, listed: ListedPorts) -> Set<Name> {
  claim every each: Name {
    result.has(each)
      == (@devices.get(name) is some(was)
        and @cables.get(each) is some(cable)
        and cable.touches(name)
        and (was.connector_for(name, cable) != device.connector_for(name, cable)
          or if listed.port_for(name, cable) is some(port) {
            port != cable.port_at(name)
          } else {
            any _, other in @cables {
              device.listed_place(was, name, listed, other) is some(place)
                and place.shares_a_port(cable)
            }
          }))
  }

  // So no cable that stays is in a listed one's way.
  claim if @devices.get(name) is some(was) {
    every each, cable in @cables {
      result.has(each) or every other_name, other in @cables {
        if device.listed_place(was, name, listed, other) is some(place) {
          other_name == each or not place.shares_a_port(cable)
        }
      }
    }
  }

  earlier = @devices.get(name) else return Set()
  places = @listed_places(name, device, listed)
  var loose = Set<Name>()
  for cable_name, cable in @cables {
    if not cable.touches(name) { continue }
    must_leave = if listed.port_for(name, cable) is some(port) {
      port != cable.port_at(name)
    } else {
      places.any((_, other) => other.shares_a_port(cable))
    }

    prove places.any((_, other) => other.shares_a_port(cable)) == any _, other in @cables {
      device.listed_place(earlier, name, listed, other) is some(place)
        and place.shares_a_port(cable)
    }

    if must_leave or earlier.connector_for(name, cable) != device.connector_for(name, cable) {
      loose.add(cable_name)
    }
  }

  // A cable that's listed for its own port is in no other's way, since no port is given twice.
  prove every each, cable in @cables {
    if listed.port_for(name, cable) == cable.port_at(name) {
      every other_name, place in places { other_name == each or not place.shares_a_port(cable) }
    }
  }

  loose
}

// Whether `now` is the cable `was`, with nothing changed but its port at `device`.
spec fn is_same_but_at(device: Name, was: Cable, now: Cable) -> Bool {
  identical(now.carries, was.carries)
    and now.from.device == was.from.device
    and now.to.device == was.to.device
    and (was.from.device == device or now.from == was.from)
    and (was.to.device == device or now.to == was.to)
}

// Plugs a loose cable into the first port of `device` that's free and suits it, if there is one.
fn Wiring.reseat(edit self, name: Name, cable: Cable, device: Name, ports: [Name]) -> Bool {
  require cable.touches(device), not @cables.has(name)

  claim if result {
    @cables.get(name) is some(now)
      and is_same_but_at(device, cable, now)
      and (cable.from.device != device or ports.has(now.from.port))
  } else {
    identical(self, old self)
      and every port in ports { not @has_room_for(name, cable.in_port(device, port)) }
  }

  claim every other: Name {
    other == name or identical(@cables.get(other), (old @cables).get(other))
  }

  claim identical(@devices, old @devices)

  // It takes up room, and frees none.
  claim every other: Name {
    every wanted: Cable {
      if @has_room_for(other, wanted) { (old self).has_room_for(other, wanted) }
    }
  }

  for port in ports {
    if @plug(name, cable.in_port(device, port)) is none { return true }
  }

  false
}

// Reseats each loose cable in turn, now that `device` has replaced `earlier`.
fn Wiring.reseat_all(
  edit self,
  loose: Map<Name, Cable>,
  name: Name,
  earlier: Device,
  device: Device,
) {
  proved require every each, cable in loose { cable.touches(name) and not @cables.has(each) }
  claim identical(@devices, old @devices)
  claim every each: Name {
    if loose.get(each) is some(was) {
      if @cables.get(each) is some(now) {
        is_same_but_at(name, was, now)
          and (was.from.device != name
            or device.zone_of(now.from.port) == earlier.zone_of(was.from.port))
      } else {
        every port in device.ports_for(earlier, name, was) {
          not @has_room_for(each, was.in_port(name, port))
        }
      }
    } else {
      identical(@cables.get(each), (old @cables).get(each))
    }
  }

  for cable_name, cable in loose {
    invariant every each: Name {
      if loose.get(each) is some(was) and not _rest.has(each) {
        if @cables.get(each) is some(now) {
          is_same_but_at(name, was, now)
            and (was.from.device != name
              or device.zone_of(now.from.port) == earlier.zone_of(was.from.port))
        } else {
          every port in device.ports_for(earlier, name, was) {
            not @has_room_for(each, was.in_port(name, port))
          }
        }
      } else {
        identical(@cables.get(each), (old @cables).get(each))
      }
    }

    _ = @reseat(cable_name, cable, name, device.ports_for(earlier, name, cable))
  }
}

fn Wiring.plug_all(edit self, cables: Map<Name, Cable>) {
  proved require every name, cable in cables { @has_room_for(name, cable) }
  proved require share_no_port(cables)
  claim identical(@devices, old @devices)
  claim every name: Name {
    identical(
      @cables.get(name),
      if cables.has(name) { cables.get(name) } else { (old @cables).get(name) },
    )
  }

  for name, cable in cables {
    invariant every each: Name {
      identical(
        @cables.get(each),
        if cables.has(each) and not _rest.has(each) {
          cables.get(each)
        } else {
          (old @cables).get(each)
        },
      )
    }

    @cables[name] = cable
  }
}

// Pulls out the loosened cables, and changes the device. Returns the old one, and those cables.
fn Wiring.swap_device(
  edit self,
  name: Name,
  device: Device,
  loosened: Set<Name>,
) -> (Device, Map<Name, Cable>) {
  proved require @devices.get(name) is some(was) and every each, cable in @cables {
    if cable.touches(name) and not loosened.has(each) {
      device.connector_for(name, cable) == was.connector_for(name, cable)
    }
  }

  claim identical(some(result.0), (old @devices).get(name))
  claim identical(@devices.get(name), some(device))
  claim every other: Name {
    other == name or identical(@devices.get(other), (old @devices).get(other))
  }

  claim every each: Name {
    if loosened.has(each) {
      not @cables.has(each) and identical(result.1.get(each), (old @cables).get(each))
    } else {
      not result.1.has(each) and identical(@cables.get(each), (old @cables).get(each))
    }
  }

  loose = @cables.filter((cable_name, _) => loosened.has(cable_name))
  @cables.retain((cable_name, _) => not loosened.has(cable_name))
  (replace(edit @devices[name], device), loose)
}

// Puts `device` in place of the one that has this name, and returns the cables that it has no port
// for. A listed cable goes to the port that's named for it, or nowhere. Any other stays in the port
// of the same name if that's left and suits it, and the rest share what's left then. None moves to
// another zone.
pub fn Wiring.replace_device(
  edit self,
  name: Name,
  device: Device,
  listed: ListedPorts = ListedPorts {},
) -> Map<Name, Cable> {
  require @devices.has(name)
  claim identical(@devices.get(name), some(device))
  claim every other: Name {
    other == name or identical(@devices.get(other), (old @devices).get(other))
  }

  // Every cable is either still plugged in between the same devices, or returned, and never both.
  claim every cable_name, was in old @cables {
    if @cables.get(cable_name) is some(now) {
      is_same_but_at(name, was, now) and not result.has(cable_name)
    } else {
      identical(result.get(cable_name), some(was))
    }
  }

  // Only its own cables are returned, and no cable appears from nowhere.
  claim every cable_name, cable in result { (old @cables).has(cable_name) and cable.touches(name) }
  claim every cable_name, _ in @cables { (old @cables).has(cable_name) }

  // A cable in a listed port is in the port that's named for it, or in none.
  claim every cable_name, was in old @cables {
    if listed.port_for(name, was) is some(port) and @cables.get(cable_name) is some(now) {
      now.port_at(name) == port
    }
  }

  // It's there if the connector and the zone allow, whatever other cable wanted that port.
  claim every cable_name, was in old @cables {
    if device.listed_place((old @devices)[name], name, listed, was) is some(place) {
      identical(@cables.get(cable_name), some(place))
    }
  }

  // Any other that still fits where it was isn't moved, unless one of those is now in its port.
  claim every cable_name, was in old @cables {
    if fits(@devices, was) and listed.port_for(name, was) is none {
      identical(@cables.get(cable_name), some(was)) or any other_name, other in old @cables {
        listed.port_for(name, other) is not none
          and @cables.get(other_name) is some(now)
          and now.shares_a_port(was)
      }
    }
  }

  // A caller can tell beforehand which cables it will disturb.
  claim every cable_name, was in old @cables {
    (old self).loosened_by(name, device, listed).has(cable_name)
      or identical(@cables.get(cable_name), some(was))
  }

  // A cable that's moved to another output stays in its zone.
  claim every cable_name, was in old @cables {
    if @cables.get(cable_name) is some(now) and now.from != was.from {
      device.zone_of(now.from.port) == (old @devices)[name].zone_of(was.from.port)
    }
  }

  // A cable is only returned if the new device is left with no port that it may go in.
  claim every cable_name, cable in result {
    every port in device.ports_for((old @devices)[name], name, cable) {
      (listed.port_for(name, cable) is some(named) and named != port)
        or not @has_room_for(cable_name, cable.in_port(name, port))
    }
  }

  places = @listed_places(name, device, listed)
  loosened = @loosened_by(name, device, listed)
  (earlier, loose) = @swap_device(name, device, loosened)
  prove every _, place in places { fits(@devices, place) }
  prove every each, cable in @cables {
    not loosened.has(each) and identical((old @cables).get(each), some(cable))
  }

  prove every each, place in places {
    (old @cables).get(each) is some(was)
      and identical(device.listed_place(earlier, name, listed, was), some(place))
  }

  prove every each, cable in @cables {
    every other, place in places { other == each or not place.shares_a_port(cable) }
  }

  @plug_all(places)
  unlisted = loose.filter((_, cable) => listed.port_for(name, cable) is none)
  @reseat_all(unlisted, name, earlier, device)
  prove every each: Name {
    if (old @cables).get(each) is some(was) {
      if listed.port_for(name, was) is none and loosened.has(each) {
        identical(unlisted.get(each), some(was))
      } else {
        not unlisted.has(each)
      }
    } else {
      not unlisted.has(each) and not places.has(each) and not loose.has(each)
    }
  }

  prove every each: Name {
    if not unlisted.has(each) {
      if places.has(each) {
        identical(@cables.get(each), places.get(each))
      } else if loosened.has(each) {
        not @cables.has(each)
      } else {
        identical(@cables.get(each), (old @cables).get(each))
      }
    }
  }

  prove every _, cable in old @cables {
    if device.listed_place(earlier, name, listed, cable) is none
        and listed.port_for(name, cable) is some(port)
        and device.ports_for(earlier, name, cable).has(port) {
      not fits(@devices, cable.in_port(name, port))
    }
  } by {
    unplaced_cable_misfits(old @devices, @devices, name, listed, cable)
  }

  loose.filter((cable_name, _) => not @cables.has(cable_name))
}

// Returns the cables that were plugged into it.
pub fn Wiring.remove_device(edit self, name: Name) -> Map<Name, Cable> {
  claim not @devices.has(name)
  claim every other: Name {
    other == name or identical(@devices.get(other), (old @devices).get(other))
  }

  claim every cable_name, was in old @cables {
    if was.touches(name) {
      identical(result.get(cable_name), some(was)) and not @cables.has(cable_name)
    } else {
      identical(@cables.get(cable_name), some(was)) and not result.has(cable_name)
    }
  }

  unplugged = @cables.filter((_, cable) => cable.touches(name))
  @cables.retain((_, cable) => not cable.touches(name))
  @devices.retain((other, _) => other != name)
  unplugged
}
