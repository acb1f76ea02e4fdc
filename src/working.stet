// What it means for an activity to work, and the check that settings do so. This shares no code
// with the search that proposes them, so that one slip can't fool both.
import json { Json }
import ./activity { Activity, Link, Signal }
import ./wiring { Conversion, Device, End, Name, Wiring }

// The input for each device's main selection and for each of its zones, as far as they're used, and
// a route for each of the activity's signals.
pub data Setup {
  inputs: Map<Name, Name>,
  zones: Map<Name, Map<Name, Name>> = Map(),
  routes: List<List<Link>>,
}

pub Setup is Json { omits_defaults = true }

// ## What it means to work

// Whether the one set of settings delivers every signal of each of these activities.
pub spec fn all_work(wiring: Wiring, all: [Activity], setup: Setup) -> Bool {
  is_selectable(wiring, setup) and every wanted in all {
    every signal in wanted.signals {
      any route in setup.routes { is_delivered(wiring, signal, route, setup) }
    }
  }
}

pub spec fn is_working(wiring: Wiring, signals: [Signal], setup: Setup) -> Bool {
  is_selectable(wiring, setup)
    and setup.routes.size == signals.size
    and every index, signal in signals { is_delivered(wiring, signal, setup.routes[index], setup) }
}

// Whether each zone that's listed exists, and is on an input that it can select.
spec fn is_selectable(wiring: Wiring, setup: Setup) -> Bool {
  every name, settings in setup.zones {
    every zone_name, input in settings {
      wiring.devices.get(name) is some(device)
        and device.zones().get(zone_name) is some(zone)
        and device.inputs.has(input)
        and if zone.inputs is some(allowed) { allowed.has(input) }
    }
  }
}

spec fn is_delivered(wiring: Wiring, signal: Signal, route: [Link], setup: Setup) -> Bool {
  needed = signal.arrives_as else signal.format
  wiring.devices.get(signal.from) is some(source)
    and source.sends.has(signal.format)
    and (every index in 0..route.size { is_sound_link(wiring, signal, route, index, setup) })
    and device_after(wiring, signal, route, route.size) == signal.to
    and (route.size == 0 or setup.inputs.get(signal.to) == input_after(wiring, route, route.size))
    and format_after(signal, route, route.size) == needed
    and wiring.devices.get(signal.to) is some(destination)
    and destination.accepts.has(needed)
}

// The link's cable starts where the signal has got to, at an output that's fed from the input that
// it came in by. The device there can put the link's format on the cable, and it carries that.
spec fn is_sound_link(
  wiring: Wiring,
  signal: Signal,
  route: [Link],
  index: Int,
  setup: Setup,
) -> Bool {
  had = format_after(signal, route, index)
  route.get(index) is some(link)
    and wiring.cables.get(link.cable) is some(cable)
    and device_after(wiring, signal, route, index) == cable.from.device
    and cable.from.device != signal.to
    and cable.to.device != signal.from
    and cable.carries.has(link.format)
    and wiring.devices.get(cable.from.device) is some(device)
    and (index == 0
      or (input_after(wiring, route, index) is some(input)
        and is_fed_from(device, cable.from, input, setup)))
    and if link.format == had {
      index == 0 or device.passes.has(had)
    } else {
      device.converts.has(Conversion { from: had, to: link.format })
    }
}

// Whether the output's zone is on this input, or the main selection is if it's in no zone.
spec fn is_fed_from(device: Device, output: End, input: Name, setup: Setup) -> Bool {
  (every name, zone in device.zones() {
    if zone.outputs.has(output.port) { setup.zones.get(output.device)?.get(name) == input }
  })
    and (setup.inputs.get(output.device) == input
      or any _, zone in device.zones() { zone.outputs.has(output.port) })
}

spec fn input_after(wiring: Wiring, route: [Link], links: Int) -> Name? {
  last = try route.get(links - 1)
  wiring.cables.get(last.cable)?.to.port
}

spec fn device_after(wiring: Wiring, signal: Signal, route: [Link], links: Int) -> Name? {
  last = route.get(links - 1) else return signal.from
  wiring.cables.get(last.cable)?.to.device
}

spec fn format_after(signal: Signal, route: [Link], links: Int) -> Name {
  route.get(links - 1)?.format else signal.format
}

// ## Checking a setup

pub fn works(wiring: Wiring, signals: [Signal], setup: Setup) -> Bool {
  claim result == is_working(wiring, signals, setup)

  can_set_zones(wiring, setup)
    and setup.routes.size == signals.size
    and every index, signal in signals { arrives(wiring, signal, setup.routes[index], setup) }
}

fn can_set_zones(wiring: Wiring, setup: Setup) -> Bool {
  claim result == is_selectable(wiring, setup)

  setup.zones.all((name, settings) => settings.all((zone_name, input) => {
    device = wiring.devices.get(name) else return false
    zone = device.zones().get(zone_name) else return false
    device.inputs.has(input) and zone.inputs?.has(input) != false
  }))
}

// Follows the signal from its source, one link at a time.
fn arrives(wiring: Wiring, signal: Signal, route: [Link], setup: Setup) -> Bool {
  claim result == is_delivered(wiring, signal, route, setup)

  var at = copy signal.from, format = copy signal.format, came_by: Name? = none
  if wiring.devices.get(at) is not some(source) or not source.sends.has(format) { return false }

  for index, link in route {
    invariant device_after(wiring, signal, route, index) == at
    invariant format_after(signal, route, index) == format
    invariant input_after(wiring, route, index) == came_by and (came_by is none) == (index == 0)
    invariant every done in 0..index { is_sound_link(wiring, signal, route, done, setup) }

    prove if is_delivered(wiring, signal, route, setup) {
      is_sound_link(wiring, signal, route, index, setup)
    }

    device = wiring.devices.get(at) else return false
    cable = wiring.cables.get(link.cable) else return false
    is_handed_on = if link.format == format {
      index == 0 or device.passes.has(format)
    } else {
      device.converts.has(Conversion { from: format, to: link.format })
    }

    is_selected = came_by is not some(input) or feeds(device, cable.from, input, setup)
    if not (cable.from.device == at
        and at != signal.to
        and cable.to.device != signal.from
        and is_handed_on
        and cable.carries.has(link.format)
        and is_selected) {
      return false
    }

    at = cable.to.device
    format = link.format
    came_by = cable.to.port
  }

  at == signal.to
    and (came_by is none or setup.inputs.get(at) == came_by)
    and format == (signal.arrives_as else signal.format)
    and wiring.devices.get(at) is some(destination)
    and destination.accepts.has(format)
}

fn feeds(device: Device, output: End, input: Name, setup: Setup) -> Bool {
  claim result == is_fed_from(device, output, input, setup)

  var is_in_a_zone = false
  for name, zone in device.zones() {
    if not zone.outputs.has(output.port) { continue }
    if setup.zones.get(output.device)?.get(name) != input { return false }
    is_in_a_zone = true
  }

  is_in_a_zone or setup.inputs.get(output.device) == input
}
