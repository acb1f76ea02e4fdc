// The accepted devices and cables. Only this module can change them, and it's proved to keep every
// cable in ports of its own. Replacing a device is in a part, which writes no field itself.
part replacement

import format
import json { Json }
import server/store

// People choose the names of devices, ports, cables, connectors, formats and activities.
pub type Name = Text where not it.is_blank() and it.size <= 64, "must have 1 to 64 bytes"

pub type Model = Text where it.char_count() <= 120
pub type Formats = Set<Name> where it.size <= 64, "can have at most 64 formats"

// Each port's connector, by the port's name.
pub type Ports = Map<Name, Name> where it.size <= 64, "can have at most 64 ports"

pub data Conversion { from: Name, to: Name } where from != to, "must change the format"

pub type Conversions = Set<Conversion> where it.size <= 64, "can have at most 64 conversions"

pub type PortNames = Set<Name> where not it.is_empty(), "must name a port"

// A zone selects one of its `inputs`, or any if that's none, and hands it to its outputs alone.
pub data Zone { outputs: PortNames, inputs: PortNames? }

// This is a record of its own so that a device's JSON can leave out `zones`, and no other default.
pub data Zoning { zones: Map<Name, Zone> = Map() }
pub Zoning is Json { omits_defaults = true }

// Its main selection feeds the outputs that are in no zone, and what it shows or plays itself.
pub data Device is Json {
  model: Model = "",
  inputs: Ports = Map(),
  outputs: Ports = Map(),
  sends: Formats = Set(),    // what it can be the source of
  accepts: Formats = Set(),  // what it can show or play
  passes: Formats = Set(),   // what it hands from a selected input to its outputs, unchanged
  converts: Conversions = Set(),
  zoning: format.Flat<Zoning> = format.Flat(Zoning {}),
}
  where are_own_ports(inputs, outputs, zoning.value.zones),
    "can only have its own ports in a zone, and each output in one zone"

fn are_own_ports(inputs: Ports, outputs: Ports, zones: Map<Name, Zone>) -> Bool {
  var taken = Set<Name>()
  for _, zone in zones {
    if zone.inputs is some(ports) and not ports.all(port => inputs.has(port)) { return false }
    for port in zone.outputs {
      if not outputs.has(port) or not taken.add(port) { return false }
    }
  }

  true
}

pub fn Device.zones(self) -> read Map<Name, Zone> { @zoning.value.zones }

// The zone that has this output. It's none if the main selection feeds it.
pub fn Device.zone_of(self, output: Name) -> Name? {
  claim if result is some(name) {
    @zones().get(name) is some(zone) and zone.outputs.has(output)
  } else {
    every _, zone in @zones() { not zone.outputs.has(output) }
  }

  for name, zone in @zones() {
    if zone.outputs.has(output) { return name }
  }

  none
}

// The main selection, whose zone is none, can take any input.
pub fn Device.can_select(self, zone: Name?, input: Name) -> Bool {
  zone is not some(name) or @zones()[name].inputs is not some(ports) or ports.has(input)
}

// One of a device's zones, or else its main selection.
pub data Selection { device: Name, zone: Name? = none }

pub data End is Json { device: Name, port: Name }

// A cable runs from an output to an input. Those are different ports, even if they share a name.
pub data Cable { from: End, to: End, carries: Formats }
  where from.device != to.device, "must join two different devices"

pub Cable is Json

pub fn Cable.shares_a_port(self, other: Cable) -> Bool { @from == other.from or @to == other.to }

pub fn Cable.touches(self, device: Name) -> Bool { @from.device == device or @to.device == device }

// Why a cable can't go where it says.
pub type Obstacle =
  | no_such_output(End)
  | no_such_input(End)
  | different_connectors(Connectors)
  | port_taken(Rivals)

pub data Connectors { output: Name, input: Name }
pub data Rivals { cables: List<Name> }

pub type Wiring {
  pub readonly devices: Map<Name, Device> = Map(),
  pub readonly cables: Map<Name, Cable> = Map(),
}
  // A port never holds two cables.
  // allow(slow-guard): it's only read from the server's own files, and a plan has a quota.
  claim every name, cable in @cables {
    every other_name, other in @cables {
      name == other_name or (cable.from != other.from and cable.to != other.to)
    }
  }
  // Every cable joins an output and an input that exist, and that have the same connector.
  claim every _, cable in @cables { fits(@devices, cable) }

pub Wiring is store.Row

pub fn Wiring.empty() -> Wiring { Wiring {} }

fn misfit(devices: Map<Name, Device>, cable: Cable) -> Obstacle? {
  claim (result is none)
    == (devices.get(cable.from.device) is some(source)
      and devices.get(cable.to.device) is some(target)
      and source.outputs.has(cable.from.port)
      and source.outputs.get(cable.from.port) == target.inputs.get(cable.to.port))

  source = devices.get(cable.from.device) else return :no_such_output(cable.from)
  output = source.outputs.get(cable.from.port) else return :no_such_output(cable.from)
  target = devices.get(cable.to.device) else return :no_such_input(cable.to)
  input = target.inputs.get(cable.to.port) else return :no_such_input(cable.to)
  if output == input { none } else { :different_connectors(Connectors { output, input }) }
}

fn fits(devices: Map<Name, Device>, cable: Cable) -> Bool { misfit(devices, cable) is none }

// Returns false, and changes nothing, if the name is taken.
pub fn Wiring.add_device(edit self, name: Name, device: Device) -> Bool {
  claim result == not (old @devices).has(name)
  claim if result { identical(@devices.get(name), some(device)) }
  claim every other, was in old @devices { identical(@devices.get(other), some(was)) }
  claim identical(@cables, old @cables)

  if @devices.has(name) { return false }
  @devices[name] = device
  true
}

// Whether both of the cable's ports exist, suit it and are free of other cables.
pub spec fn Wiring.has_room_for(self, name: Name, cable: Cable) -> Bool {
  fits(@devices, cable) and every other_name, other in @cables {
    other_name == name or (other.from != cable.from and other.to != cable.to)
  }
}

// Lays a cable, or moves the one that has this name. If something is in the way, it returns that
// and changes nothing.
pub fn Wiring.plug(edit self, name: Name, cable: Cable) -> Obstacle? {
  claim (result is none) == (old self).has_room_for(name, cable)
  claim if result is none {
    identical(@cables.get(name), some(cable))
  } else {
    identical(self, old self)
  }

  claim every other: Name {
    other == name or identical(@cables.get(other), (old @cables).get(other))
  }

  claim identical(@devices, old @devices)

  if misfit(@devices, cable) is some(obstacle) { return obstacle }
  rivals = @cables.filter((other_name, other) => other_name != name and other.shares_a_port(cable))
  if not rivals.is_empty() { return :port_taken(Rivals { cables: rivals.keys() }) }
  @cables[name] = cable
  none
}

pub fn Wiring.misfit(self, cable: Cable) -> Obstacle? { misfit(@devices, cable) }

// The cables that would have to come out for this one to go in, including any that has its name.
pub fn Wiring.in_the_way(self, name: Name, cable: Cable) -> Map<Name, Cable> {
  @cables.filter((other_name, other) => other_name == name or other.shares_a_port(cable))
}

// Lays a cable in place of those that are in its way.
pub fn Wiring.plug_over(edit self, name: Name, cable: Cable) {
  require @misfit(cable) is none
  claim identical(@cables.get(name), some(cable))
  claim every other_name, other in old @cables {
    (old self).in_the_way(name, cable).has(other_name)
      or identical(@cables.get(other_name), some(other))
  }

  claim identical(@devices, old @devices)

  @cables.retain((_, other) => not other.shares_a_port(cable))
  @cables[name] = cable
}

pub fn Wiring.unplug(edit self, name: Name) {
  claim not @cables.has(name)
  claim every other: Name {
    other == name or identical(@cables.get(other), (old @cables).get(other))
  }

  claim identical(@devices, old @devices)

  // This keeps the others in order, since their order settles ties between routes.
  @cables.retain((other, _) => other != name)
}

// Returns the cables that were plugged into it.
pub fn Wiring.remove_device(edit self, name: Name) -> Map<Name, Cable> {
  claim not @devices.has(name)
  claim every other: Name {
    other == name or identical(@devices.get(other), (old @devices).get(other))
  }

  claim every cable_name, was in old @cables {
    if was.touches(name) {
      identical(result.get(cable_name), some(was)) and not @cables.has(cable_name)
    } else {
      identical(@cables.get(cable_name), some(was)) and not result.has(cable_name)
    }
  }

  unplugged = @cables.filter((_, cable) => cable.touches(name))
  @cables.retain((_, cable) => not cable.touches(name))
  @devices.retain((other, _) => other != name)
  unplugged
}

// ## What replacement.stet builds on

fn Device.connector_for(self, name: Name, cable: Cable) -> Name? {
  if cable.from.device == name { @outputs.get(cable.from.port) } else { @inputs.get(cable.to.port) }
}

// Pulls out the loosened cables, and changes the device. Returns the old one, and those cables.
fn Wiring.swap_device(
  edit self,
  name: Name,
  device: Device,
  loosened: Set<Name>,
) -> (Device, Map<Name, Cable>) {
  proved require @devices.get(name) is some(was) and every each, cable in @cables {
    if cable.touches(name) and not loosened.has(each) {
      device.connector_for(name, cable) == was.connector_for(name, cable)
    }
  }

  claim identical(some(result.0), (old @devices).get(name))
  claim identical(@devices.get(name), some(device))
  claim every other: Name {
    other == name or identical(@devices.get(other), (old @devices).get(other))
  }

  claim every each: Name {
    if loosened.has(each) {
      not @cables.has(each) and identical(result.1.get(each), (old @cables).get(each))
    } else {
      not result.1.has(each) and identical(@cables.get(each), (old @cables).get(each))
    }
  }

  loose = @cables.filter((cable_name, _) => loosened.has(cable_name))
  @cables.retain((cable_name, _) => not loosened.has(cable_name))
  (replace(edit @devices[name], device), loose)
}

spec fn share_no_port(cables: Map<Name, Cable>) -> Bool {
  every name, cable in cables {
    every other_name, other in cables { name == other_name or not cable.shares_a_port(other) }
  }
}

fn Wiring.plug_all(edit self, cables: Map<Name, Cable>) {
  proved require every name, cable in cables { @has_room_for(name, cable) }
  proved require share_no_port(cables)
  claim identical(@devices, old @devices)
  claim every name: Name {
    identical(
      @cables.get(name),
      if cables.has(name) { cables.get(name) } else { (old @cables).get(name) },
    )
  }

  for name, cable in cables {
    invariant every each: Name {
      identical(
        @cables.get(each),
        if cables.has(each) and not _rest.has(each) {
          cables.get(each)
        } else {
          (old @cables).get(each)
        },
      )
    }

    @cables[name] = cable
  }
}
