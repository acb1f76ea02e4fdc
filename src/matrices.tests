// Traces rooms that are fed through two matrices. The cables between those are alike, so the right
// answer is known by counting.
import ./activity { Activity, Clash }
import ./samples { cable, formats, ports, watching, zone, zoned }
import ./search { Network }
import ./trace { Trace }
import ./wiring { Device, Name, Wiring }

// It has the inputs "i1" to "i16", and a zone of the same name for each of "o1" to "o16".
fn matrix() -> Device {
  outputs = List.filled_by(16, number => Name("o{number + 1}"))
  plain = Device {
    inputs: ports(List.filled_by(16, number => "i{number + 1}").join(" ")),
    outputs: ports(outputs.join(" ")),
    passes: formats("vista surround"),
  }

  zoned(plain, outputs.map(name => (name, zone(name))))
}

// The sources "s1" and so on feed "m1", `ties` cables join that to "m2", and that feeds a TV in
// each room, from "t1" on.
fn two_matrices(rooms: Int, ties: Int) -> Wiring {
  var wiring = Wiring.empty()
  both = formats("vista surround")
  expect wiring.add_device("m1", matrix()) and wiring.add_device("m2", matrix())
  for room in 1..=rooms {
    expect wiring.add_device("s{room}", Device { outputs: ports("out"), sends: both })
    expect wiring.add_device("t{room}", Device { inputs: ports("in"), accepts: both })
    expect wiring.plug("patch{room}", cable("s{room}.out", "m1.i{room}")) is none
    expect wiring.plug("wall{room}", cable("m2.o{room}", "t{room}.in")) is none
  }

  for tie in 1..=ties {
    expect wiring.plug("tie{tie}", cable("m1.o{tie}", "m2.i{tie}")) is none
  }

  wiring
}

// Each of the first rooms watches the source of its own number.
fn own_sources(rooms: Int) -> List<Activity> {
  List.filled_by(rooms, number => watching("s{number + 1}", "t{number + 1}"))
}

fn together(wiring: Wiring, all: [Activity]) -> Trace { trace.trace_together(Network(wiring), all) }

fn clash_in(found: Trace) -> Clash? {
  if found is :blocked(it) and it.faults is [:needs_two_inputs(clash)] { clash } else { none }
}

test "one cable too few between two matrices is a clash at the first" {
  rooms = each(6, 16)
  wiring = two_matrices(rooms, ties: rooms - 1)
  expect together(wiring, own_sources(rooms - 1)) is :working(_)
  expect clash_in(together(wiring, own_sources(rooms))) is some(clash)
    and clash.device == "m1"
    and clash.zone is not none
}

test "two sources on one TV are a clash at the zone that feeds it" {
  (rooms, ties) = each((6, 5), (16, 16))
  wiring = two_matrices(rooms, ties)
  expect together(wiring, own_sources(ties)) is :working(_)
  expect clash_in(together(wiring, [watching("s1", "t1"), watching("s2", "t1")]))
    == Clash { device: "m2", zone: "o1", inputs: ("i1", "i2") }
}
