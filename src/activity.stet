// What an activity needs of the wiring, and the faults that can prevent it.
import json { Json }
import ./wiring { Name, Selection }

// A picture or a sound, which one device sends in `format` and another has to show or play. It has
// to arrive in that same format, unless `arrives_as` names another.
pub data Signal { from: Name, to: Name, format: Name, arrives_as: Name? }
  where from != to or arrives_as is none or arrives_as == format,
    "can't be converted without a cable"

pub fn Signal.needed(self) -> Name { @arrives_as else @format }

pub type Signals = List<Signal> where 1 <= it.size <= 16, "must have 1 to 16 signals"
pub data Activity is Json { signals: Signals }

// One cable of a route, and the format that the signal has there.
pub data Link { cable: Name, format: Name }

// The format that the signal has when it reaches the device where one of a route's links starts.
pub fn Signal.format_before(self, route: [Link], index: Int) -> read Name {
  if index == 0 { @format } else { route[index - 1].format }
}

pub type Fault =
  | no_such_device(AtDevice)
  | not_sent(FormatAtDevice)
  | not_selectable(InputAtZone)
  | not_passed(FormatAtDevice)
  | not_converted(ConversionAtDevice)
  | not_accepted(FormatAtDevice)
  | not_carried(Link)
  | no_cable(Gap)
  | needs_two_inputs(Clash)

pub Fault is Json { tag = :member("kind") }

pub data AtDevice { device: Name }
pub data FormatAtDevice { device: Name, format: Name }
pub data InputAtZone { device: Name, zone: Name, input: Name }
pub data ConversionAtDevice { device: Name, from: Name, to: Name }

// The devices that cables lead to from the source, and those that cables lead from to the
// destination. No cable joins the two groups.
pub data Gap { from: List<Name>, to: List<Name> }

// A selection that would have to be on both of these inputs at once.
pub data Clash { device: Name, zone: Name? = none, inputs: (Name, Name) }

pub fn Clash.selection(self) -> Selection { Selection { device: @device, zone: @zone } }
