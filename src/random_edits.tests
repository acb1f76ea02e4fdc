// Edits over so few names and ports that they often conflict.
import random
import ./activity { Activity }
import ./edits { Edit, Named }
import ./samples
import ./wiring { Device, ListedPorts, Name, NewPorts, Ports }

// Every device, cable and activity that `draw` names.
pub const names: List<Name> = ["a", "b", "c", "d", "red", "green", "blue", "white", "movie"]

pub fn four_devices() -> List<Edit> {
  ["a", "b", "c", "d"].map(name => samples.add_device(name, samples.receiver("1 2", "1 2")))
}

pub fn any_of(edit rng: random.Rng, pool: [Name]) -> Name { pool[rng.below(pool.size)] }

fn any_receiver(edit rng: random.Rng, ports: Str) -> Device {
  with_any_zones(edit rng, samples.receiver(ports, ports))
}

// Puts each output in one of two zones, or in none.
pub fn with_any_zones(edit rng: random.Rng, plain: Device) -> Device {
  groups = plain.outputs.keys().group_by(_ => any_of(edit rng, ["none", "none", "A", "B"]))
  zones = groups.filter((name, _) => name != "none")
  samples.zoned(plain, zones.map((name, outputs) => (name, samples.zone(outputs.join(" ")))))
}

// A test pins a hash of the answers to these, so add any new kind of edit to `draw`.
pub fn draw_without_ports(edit rng: random.Rng) -> Edit {
  (device, other) = (any_of(edit rng, ["a", "b"]), any_of(edit rng, ["c", "d"]))
  either = any_of(edit rng, [device, other])
  ports = any_of(edit rng, ["1 2", "1 2", "2 3", "1", "1:optical 2", "4 3 5"])
  (from, to) = (any_of(edit rng, ["1", "2"]), any_of(edit rng, ["1", "2"]))
  cable = any_of(edit rng, ["red", "green", "blue", "white"])
  match rng.below(12) {
    0 => samples.add_device(either, any_receiver(edit rng, ports))
    1 | 2 => samples.replace_device(either, any_receiver(edit rng, ports))
    3 => samples.remove_device(either)
    4 => samples.disconnect(cable)
    5 => samples.save_activity("movie", Activity {
      signals: [samples.signal(device, other, "vista")],
    })
    6 => :remove_activity(Named { name: "movie" })
    else => samples.connect(cable, "{device}.{from}", "{other}.{to}")
  }
}

// Gives some of these ports for old ones, which may not exist.
pub fn any_entries(edit rng: random.Rng, side: Ports) -> NewPorts {
  var entries = Map<Name, Name>()
  for port, _ in side {
    if rng.below(3) > 0 {
      entries[any_of(edit rng, ["1", "1", "2", "2", "3", "4", "5"])] = port
    }
  }

  entries
}

pub fn draw(edit rng: random.Rng) -> Edit {
  proposal = draw_without_ports(edit rng)
  :replace_device(it) = proposal else return proposal
  if rng.below(3) == 0 { return proposal }

  // Each device starts as this receiver, so that's often a replacement with itself.
  device = if rng.below(2) == 0 { samples.receiver("1 2", "1 2") } else { copy it.device }
  (inputs, outputs) = (any_entries(edit rng, device.inputs), any_entries(edit rng, device.outputs))
  samples.replace_device(it.name, device, ListedPorts { inputs, outputs })
}

// ## One busy receiver
// `draw` seldom moves a cable that someone else's `ports` are about. These edits mostly do.

// The receiver "a" has two cables from "b" and two to "c", and a free port on each side.
pub fn wired_receiver() -> List<Edit> {
  ["a", "b", "c"].map(name => samples.add_device(name, samples.receiver("1 2 3", "1 2 3"))) + [
    samples.connect("red", "b.1", "a.1"),
    samples.connect("green", "b.2", "a.2"),
    samples.connect("blue", "a.1", "c.1"),
    samples.connect("white", "a.2", "c.2"),
  ]
}

pub fn draw_rewiring(edit rng: random.Rng) -> Edit {
  ports = any_of(edit rng, ["1 2 3", "1 2 3", "1 2 3", "5 4 3", "5 4 3", "1:optical 4 2"])
  device = if rng.below(6) == 0 {
    any_receiver(edit rng, ports)
  } else {
    samples.receiver(ports, ports)
  }

  (inputs, outputs) = (any_entries(edit rng, device.inputs), any_entries(edit rng, device.outputs))
  (near, far) = (1 + rng.below(4), 1 + rng.below(3))
  cable = any_of(edit rng, ["red", "green", "blue", "white"])
  match rng.below(16) {
    0 => samples.add_device("a", device)
    1 => samples.replace_device(any_of(edit rng, ["a", "a", "b"]), device)
    2 => samples.disconnect(cable)
    3..=6 => samples.connect(cable, "b.{far}", "a.{near}")
    7..=10 => samples.connect(cable, "a.{near}", "c.{far}")
    else => samples.replace_device("a", device, ListedPorts { inputs, outputs })
  }
}
