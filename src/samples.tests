// Short ways to write devices, cables and activities in tests.
import format
import ./activity { Activity, Signal }
import ./edits { Change, Edit, Named, NamedActivity, NamedCable, NamedDevice, Replacement }
import ./plan { Plan }
import ./search { Network }
import ./trace { Trace }
import ./wiring {
  Cable, Conversion, Device, End, Formats, ListedPorts, Name, Ports, Wiring, Zone, Zoning,
}

pub fn formats(names: Str) -> Formats {
  var all = Set<Name>()
  for name in names.words() { all.add(name) }
  all
}

// Reads "in1 in2:optical". A port's connector is "hdmi" unless it says otherwise.
pub fn ports(list: Str) -> Ports {
  var all = Map<Name, Name>()
  for entry in list.words() {
    (name, connector) = entry.cut(':')
    all[name] = connector else "hdmi"
  }

  all
}

// Reads each side from entries such as "old:new".
pub fn listed(inputs: Str = "", outputs: Str = "") -> ListedPorts {
  ListedPorts { inputs: ports(inputs), outputs: ports(outputs) }
}

fn end(text: Str) -> End {
  (device, port) = text.cut('.')
  End { device, port: port else panic("an end is written DEVICE.PORT") }
}

pub fn cable(from: Str, to: Str, carries: Str = "vista surround") -> Cable {
  Cable { from: end(from), to: end(to), carries: formats(carries) }
}

pub fn receiver(inputs: Str, outputs: Str = "out") -> Device {
  Device {
    inputs: ports(inputs),
    outputs: ports(outputs),
    accepts: formats("surround"),
    passes: formats("vista"),
  }
}

// A player is wired through a receiver to a TV, and a console is waiting to be plugged in.
pub fn theater() -> Wiring {
  var wiring = Wiring.empty()
  source = Device { outputs: ports("out digital:optical"), sends: formats("vista surround") }
  expect wiring.add_device("player", source) and wiring.add_device("console", source)
  expect wiring.add_device("amp", receiver("in1 in2 in3:optical"))
  expect wiring.add_device("tv", Device { inputs: ports("in1 in2"), accepts: formats("vista") })
  expect wiring.plug("short", cable("player.out", "amp.in1")) is none
  expect wiring.plug("long", cable("amp.out", "tv.in1")) is none
  wiring
}

pub fn connect(name: Str, from: Str, to: Str, carries: Str = "vista surround") -> Edit {
  :connect(NamedCable { name, cable: cable(from, to, carries) })
}

pub fn disconnect(name: Str) -> Edit { :disconnect(Named { name }) }
pub fn add_device(name: Str, device: Device) -> Edit { :add_device(NamedDevice { name, device }) }

pub fn replace_device(name: Str, device: Device, entries: ListedPorts? = none) -> Edit {
  :replace_device(Replacement { name, device, ports: entries })
}

pub fn remove_device(name: Str) -> Edit { :remove_device(Named { name }) }

pub fn save_activity(name: Str, activity: Activity) -> Edit {
  :save_activity(NamedActivity { name, activity })
}

// The edits that build `theater()`, and save `movie()`.
pub fn theater_edits() -> List<Edit> {
  wiring = theater()
  wiring.devices.map((name, device) => add_device(name, device))
    + wiring.cables.map((name, cable) => Edit.connect(NamedCable { name, cable }))
    + [save_activity("movie", movie())]
}

// A plan that has `theater()` as its revision 1.
pub fn theater_plan() -> Plan {
  var plan = Plan.empty()
  _ = plan.merge(Change { id: "first", base: 0, edits: theater_edits() })
  plan
}

pub fn signal(from: Str, to: Str, format: Str) -> Signal {
  Signal { from, to, format, arrives_as: none }
}

// A box with the ports "in" and "out", which does nothing but this conversion.
pub fn converter(from: Str, to: Str) -> Device {
  Device { inputs: ports("in"), outputs: ports("out"), converts: Set.of([Conversion { from, to }]) }
}

pub fn movie() -> Activity {
  Activity { signals: [signal("player", "tv", "vista"), signal("player", "amp", "surround")] }
}

pub fn trace_in(wiring: Wiring, wanted: Activity = movie()) -> Trace {
  trace.trace_activity(Network(wiring), wanted)
}

// A box with the ports "in" and "out", which passes these formats.
pub fn switch(passes: Str) -> Device {
  Device { inputs: ports("in"), outputs: ports("out"), passes: formats(passes) }
}

// A zone can select any input unless some are listed.
pub fn zone(outputs: Str, inputs: Str? = none) -> Zone {
  Zone { outputs: formats(outputs), inputs: inputs.map(it => formats(it)) }
}

pub fn zoned(device: Device, zones: [(Name, Zone)]) -> Device {
  Device { ..device, zoning: format.Flat(Zoning { zones: Map.of_pairs(copy zones) }) }
}

// A box that passes and accepts both kinds of picture, and has no zones yet.
pub fn matrix(inputs: Str = "i1 i2", outputs: Str = "o1 o2 o3") -> Device {
  both = formats("vista flat")
  Device { inputs: ports(inputs), outputs: ports(outputs), passes: both, accepts: both }
}

pub fn two_zone_matrix() -> Device { zoned(matrix(), [("A", zone("o1")), ("B", zone("o2"))]) }

// It passes picture and sound from the inputs "i1" and so on, and has a zone of the same name for
// each of the outputs "o1" and so on.
pub fn room_matrix(rooms: Int) -> Device {
  outputs = List.filled_by(rooms, number => Name("o{number + 1}"))
  plain = Device {
    inputs: ports(List.filled_by(rooms, number => "i{number + 1}").join(" ")),
    outputs: ports(outputs.join(" ")),
    passes: formats("vista surround"),
  }

  zoned(plain, outputs.map(name => (name, zone(name))))
}

pub fn watching(from: Str, to: Str) -> Activity {
  Activity { signals: [signal(from, to, "vista")] }
}

// Two sources feed a matrix, which has a zone each for the den and the bedroom, and none for the
// hall.
pub fn three_rooms_edits() -> List<Edit> {
  source = Device { outputs: ports("out"), sends: formats("vista") }
  screen = Device { inputs: ports("in"), accepts: formats("vista flat") }
  ["disc", "box"].map(name => add_device(name, source))
    + ["den", "bed", "hall"].map(name => add_device(name, screen))
    + [
      add_device("mx", two_zone_matrix()),
      connect("c1", "disc.out", "mx.i1", "vista flat"),
      connect("c2", "box.out", "mx.i2", "vista flat"),
      connect("c3", "mx.o1", "den.in", "vista flat"),
      connect("c4", "mx.o2", "bed.in", "vista flat"),
      connect("c5", "mx.o3", "hall.in", "vista flat"),
      save_activity("movie", watching("disc", "den")),
      save_activity("news", watching("box", "bed")),
      save_activity("sport", watching("box", "den")),
    ]
}

pub fn three_rooms() -> Wiring {
  var plan = Plan.empty()
  _ = plan.merge(Change { id: "first", base: 0, edits: three_rooms_edits() })
  copy plan.wiring
}

// The disc goes to one device, and the box to another.
pub fn disc_and_box(disc_to: Str, box_to: Str) -> Activity {
  Activity { signals: [signal("disc", disc_to, "vista"), signal("box", box_to, "vista")] }
}
