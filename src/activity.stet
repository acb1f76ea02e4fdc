// What an activity needs of the wiring, and the faults that can prevent it.
import json { Json }
import ./wiring { Conversion, Device, Name, Selection, Wiring }

// A picture or a sound, which one device sends in `format` and another has to show or play. It has
// to arrive in that same format, unless `arrives_as` names another.
pub data Signal { from: Name, to: Name, format: Name, arrives_as: Name? }
  where from != to or arrives_as is none or arrives_as == format,
    "can't be converted without a cable"

pub fn Signal.needed(self) -> Name { @arrives_as else @format }

pub type Signals = List<Signal> where 1 <= it.size <= 16, "must have 1 to 16 signals"
pub data Activity is Json { signals: Signals }

// One cable of a route, and the format that the signal has there.
pub data Link { cable: Name, format: Name }

pub type Fault =
  | no_such_device(AtDevice)
  | not_sent(FormatAtDevice)
  | not_selectable(InputAtZone)
  | not_passed(FormatAtDevice)
  | not_converted(ConversionAtDevice)
  | not_accepted(FormatAtDevice)
  | not_carried(Link)
  | no_cable(Gap)
  | needs_two_inputs(Clash)

pub Fault is Json { tag = :member("kind") }

pub data AtDevice { device: Name }
pub data FormatAtDevice { device: Name, format: Name }
pub data InputAtZone { device: Name, zone: Name, input: Name }
pub data ConversionAtDevice { device: Name, from: Name, to: Name }

// The devices that cables lead to from the source, and those that cables lead from to the
// destination. No cable joins the two groups.
pub data Gap { from: List<Name>, to: List<Name> }

// A selection that would have to be on both of these inputs at once.
pub data Clash { device: Name, zone: Name? = none, inputs: (Name, Name) }

pub fn Clash.selection(self) -> Selection { Selection { device: @device, zone: @zone } }

// The faults of a signal's source and destination, which no choice of route can avoid.
pub fn faults_at_ends(wiring: Wiring, signal: Signal) -> List<Fault> {
  var faults = List<Fault>()
  if not wiring.devices.has(signal.from) {
    faults.push(:no_such_device(AtDevice { device: signal.from }))
  } else if not wiring.devices[signal.from].sends.has(signal.format) {
    faults.push(:not_sent(FormatAtDevice { device: signal.from, format: signal.format }))
  }

  if not wiring.devices.has(signal.to) {
    faults.push(:no_such_device(AtDevice { device: signal.to }))
  } else if not wiring.devices[signal.to].accepts.has(signal.needed()) {
    faults.push(:not_accepted(FormatAtDevice { device: signal.to, format: signal.needed() }))
  }

  faults
}

// The cables and devices along a route that can't do what it asks of them, in order.
pub fn faults_along(wiring: Wiring, signal: Signal, route: [Link]) -> List<Fault> {
  var faults = List<Fault>()
  for index, link in route {
    cable = wiring.cables[link.cable]
    name = cable.from.device
    device = wiring.devices[name]
    if index > 0 and device.zone_of(cable.from.port) is some(zone) {
      input = wiring.cables[route[index - 1].cable].to.port
      if not device.can_select(zone, input) {
        faults.push(:not_selectable(InputAtZone { device: name, zone, input }))
      }
    }

    had = if index == 0 { signal.format } else { route[index - 1].format }
    if had != link.format {
      if not device.converts.has(Conversion { from: had, to: link.format }) {
        faults.push(:not_converted(ConversionAtDevice { device: name, from: had, to: link.format }))
      }
    } else if index > 0 and not device.passes.has(had) {
      faults.push(:not_passed(FormatAtDevice { device: name, format: had }))
    }

    if not cable.carries.has(link.format) { faults.push(:not_carried(link)) }
  }

  faults
}
