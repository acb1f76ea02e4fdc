// Traces rooms that are fed through two matrices. The cables between those are alike, so the right
// answer is known by counting.
import random
import ./activity { Activity, Clash }
import ./samples { cable, formats, ports, watching, zone, zoned }
import ./search { Network }
import ./trace { Trace }
import ./wiring { Device, Name, Wiring }

// It has the inputs "i1" to "i16", and a zone of the same name for each of "o1" to "o16".
fn matrix() -> Device {
  outputs = List.filled_by(16, number => Name("o{number + 1}"))
  plain = Device {
    inputs: ports(List.filled_by(16, number => "i{number + 1}").join(" ")),
    outputs: ports(outputs.join(" ")),
    passes: formats("vista surround"),
  }

  zoned(plain, outputs.map(name => (name, zone(name))))
}

// The sources "s1" and so on feed "m1", `ties` cables join that to "m2", and that feeds a TV in
// each room, from "t1" on.
fn two_matrices(rooms: Int, ties: Int) -> Wiring {
  var wiring = Wiring.empty()
  both = formats("vista surround")
  expect wiring.add_device("m1", matrix()) and wiring.add_device("m2", matrix())
  for room in 1..=rooms {
    expect wiring.add_device("s{room}", Device { outputs: ports("out"), sends: both })
    expect wiring.add_device("t{room}", Device { inputs: ports("in"), accepts: both })
    expect wiring.plug("patch{room}", cable("s{room}.out", "m1.i{room}")) is none
    expect wiring.plug("wall{room}", cable("m2.o{room}", "t{room}.in")) is none
  }

  for tie in 1..=ties {
    expect wiring.plug("tie{tie}", cable("m1.o{tie}", "m2.i{tie}")) is none
  }

  wiring
}

// Each of the first rooms watches the source of its own number.
fn own_sources(rooms: Int) -> List<Activity> {
  List.filled_by(rooms, number => watching("s{number + 1}", "t{number + 1}"))
}

fn together(wiring: Wiring, all: [Activity]) -> Trace { trace.trace_together(Network(wiring), all) }

fn clash_in(found: Trace) -> Clash? {
  if found is :blocked(it) and it.faults is [:needs_two_inputs(clash)] { clash } else { none }
}

test "one cable too few between two matrices is a clash at the first" {
  rooms = each(6, 16)
  wiring = two_matrices(rooms, ties: rooms - 1)
  expect together(wiring, own_sources(rooms - 1)) is :working(_)
  expect clash_in(together(wiring, own_sources(rooms))) is some(clash)
    and clash.device == "m1"
    and clash.zone is not none
}

test "two sources on one TV are a clash at the zone that feeds it" {
  (rooms, ties) = each((6, 5), (16, 16))
  wiring = two_matrices(rooms, ties)
  expect together(wiring, own_sources(ties)) is :working(_)
  expect clash_in(together(wiring, [watching("s1", "t1"), watching("s2", "t1")]))
    == Clash { device: "m2", zone: "o1", inputs: ("i1", "i2") }
}

// Some rooms get a receiver, the matrices may be able to lower the picture, and the cables are laid
// in any order.
fn varied(edit rng: random.Rng, take wiring: Wiring, rooms: Int) -> Wiring {
  for room in 1..=rooms {
    if rng.below(3) > 0 { continue }
    expect wiring.add_device("amp{room}", samples.switch("vista surround"))
    expect wiring.plug("wall{room}", cable("m2.o{room}", "amp{room}.in")) is none
    expect wiring.plug("screen{room}", cable("amp{room}.out", "t{room}.in")) is none
  }

  scaling = Device { ..matrix(), converts: samples.converter("vista", "flat").converts }
  for name in ["m1", "m2"] {
    if rng.below(2) == 0 { expect wiring.replace_device(name, scaling).is_empty() }
  }

  var cables = wiring.cables.into_list()
  if rng.below(3) > 0 { rng.shuffle(edit cables) }
  for (name, laid) in cables { wiring.plug_over(name, laid) }
  wiring
}

test "too few cables and two sources on one TV are always named, and nothing else is" (seed: u64) {
  var rng = random.new(seed)
  rooms = if rng.below(3) == 0 { 16 } else { 2 + rng.below(15) }

  // These are pairs of a source and a room. A few rooms share a source, or want a second.
  var wishes = List.filled_by(1 + rng.below(rooms), number => {
    (if rng.below(8) == 0 { 1 + rng.below(rooms) } else { rooms - number }, number + 1)
  })

  wishes += List.filled_by(rng.below(3), _ => (1 + rng.below(rooms), 1 + rng.below(rooms)))
  rng.shuffle(edit wishes)
  sources = Set.of(wishes.map(it => it.0)).size
  ties = if rng.below(2) == 0 { max(sources - rng.below(2), 1) } else { 1 + rng.below(16) }
  wiring = varied(edit rng, two_matrices(rooms, ties), rooms)

  kinds = ["vista", "surround"].first_items(1 + rng.below(2))
  var all = wishes.map(((source, room)) => {
    Activity { signals: kinds.map(it => samples.signal("s{source}", "t{room}", it)) }
  })

  // As one activity, they have far fewer steps.
  signals = all.flat_map(it => copy it.signals)
  if signals.size <= 16 and rng.below(2) == 0 { all = [Activity { signals }] }

  found = together(wiring, all)
  contested = wishes.filter(wish => wishes.any(it => it.1 == wish.1 and it.0 != wish.0))
  if sources > ties {
    expect clash_in(found) is some(clash)
      and clash.device == "m1"
      and (any tie in 1..=ties { clash.zone == "o{tie}" })
      and clash.inputs.0 != clash.inputs.1
      and [clash.inputs.0, clash.inputs.1].all(port => wishes.any(it => port == "i{it.0}"))
  } else if contested.is_empty() {
    expect found is not :blocked(_)
  } else {
    expect clash_in(found) is some(clash)
      and clash.device == "m2"
      and contested.any(it => clash.zone == "o{it.1}")
      and clash.inputs.0 != clash.inputs.1
  }
}
