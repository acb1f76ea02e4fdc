// Traces rooms that are fed through two matrices. The cables between those are alike, so the right
// answer is known by counting.
import random
import ./activity { Activity, Clash }
import ./edits { Change, Edit }
import ./plan { Plan }
import ./receipt { Effects }
import ./samples { add_device, cable, connect, formats, ports, room_matrix, watching, zone, zoned }
import ./search { Network }
import ./trace { Trace }
import ./wiring { Device, Name, Wiring }

// The sources "s1" and so on feed "m1", `trunks` cables join that to "m2", and that feeds a TV in
// each room, from "t1" on.
fn two_matrices(rooms: Int, trunks: Int) -> Wiring {
  var wiring = Wiring.empty()
  both = formats("vista surround")
  expect wiring.add_device("m1", room_matrix(16)) and wiring.add_device("m2", room_matrix(16))
  for room in 1..=rooms {
    expect wiring.add_device("s{room}", Device { outputs: ports("out"), sends: both })
    expect wiring.add_device("t{room}", Device { inputs: ports("in"), accepts: both })
    expect wiring.plug("patch{room}", cable("s{room}.out", "m1.i{room}")) is none
    expect wiring.plug("wall{room}", cable("m2.o{room}", "t{room}.in")) is none
  }

  for trunk in 1..=trunks {
    expect wiring.plug("trunk{trunk}", cable("m1.o{trunk}", "m2.i{trunk}")) is none
  }

  wiring
}

// Each of the first rooms watches the source of its own number.
fn own_sources(rooms: Int) -> List<Activity> {
  List.filled_by(rooms, number => watching("s{number + 1}", "t{number + 1}"))
}

fn together(wiring: Wiring, all: [Activity]) -> Trace { trace.trace_together(Network(wiring), all) }

fn clash_in(found: Trace) -> Clash? {
  if found is :blocked(it) and it.faults is [:needs_two_inputs(clash)] { clash } else { none }
}

test "one cable too few between two matrices is a clash at the first" {
  rooms = each(6, 16)
  wiring = two_matrices(rooms, trunks: rooms - 1)
  expect together(wiring, own_sources(rooms - 1)) is :working(_)
  expect clash_in(together(wiring, own_sources(rooms))) is some(clash)
    and clash.device == "m1"
    and clash.zone is not none
}

test "two sources on one TV are a clash at the zone that feeds it" {
  (rooms, trunks) = each((6, 5), (16, 16))
  wiring = two_matrices(rooms, trunks)
  expect together(wiring, own_sources(trunks)) is :working(_)
  expect clash_in(together(wiring, [watching("s1", "t1"), watching("s2", "t1")]))
    == Clash { device: "m2", zone: "o1", inputs: ("i1", "i2") }
}

test "a TV can't show a source of its own and one from the matrices" {
  var wiring = two_matrices(rooms: 16, trunks: 16)
  _ = wiring.replace_device("t9", Device { ..wiring.devices["t9"], inputs: ports("in side") })
  expect wiring.add_device("console", wiring.devices["s1"])
  expect wiring.plug("games", cable("console.out", "t9.side")) is none
  expect clash_in(together(wiring, own_sources(16) + [watching("console", "t9")]))
    == Clash { device: "t9", inputs: ("in", "side") }
}

test "two TVs in one zone can't show two sources" {
  var wiring = two_matrices(rooms: 16, trunks: 16)
  zones = List.filled_by(14, it => (Name("o{it + 1}"), zone("o{it + 1}")))
    + [(Name("bar"), zone("o15 o16"))]
  expect wiring.replace_device("m2", zoned(room_matrix(16), zones)).is_empty()
  expect clash_in(together(wiring, own_sources(16)))
    == Clash { device: "m2", zone: "bar", inputs: ("i1", "i2") }
}

test "the cables between two matrices aren't too few if a source has a way round them" {
  var wiring = two_matrices(rooms: 6, trunks: 5)
  _ = wiring.replace_device("s6", Device { ..wiring.devices["s6"], outputs: ports("out spare") })
  for name in ["near", "far"] { expect wiring.add_device(name, samples.switch("vista")) }
  for (from, to) in [("s6.spare", "near.in"), ("near.out", "far.in"), ("far.out", "m2.i6")] {
    expect wiring.plug(from, cable(from, to)) is none
  }

  expect together(wiring, own_sources(6)) is :working(_)
}

// Some rooms get a receiver, the matrices may be able to lower the picture, and the cables are laid
// in any order.
fn varied(edit rng: random.Rng, take wiring: Wiring, rooms: Int) -> Wiring {
  for room in 1..=rooms {
    if rng.below(3) > 0 { continue }
    expect wiring.add_device("amp{room}", samples.switch("vista surround"))
    expect wiring.plug("wall{room}", cable("m2.o{room}", "amp{room}.in")) is none
    expect wiring.plug("screen{room}", cable("amp{room}.out", "t{room}.in")) is none
  }

  scaling = Device { ..room_matrix(16), converts: samples.converter("vista", "flat").converts }
  for name in ["m1", "m2"] {
    if rng.below(2) == 0 { expect wiring.replace_device(name, scaling).is_empty() }
  }

  var cables = wiring.cables.into_list()
  if rng.below(3) > 0 { rng.shuffle(edit cables) }
  for (name, laid) in cables { wiring.plug_over(name, laid) }
  wiring
}

test "too few cables and two sources on one TV are always named, and nothing else is" (seed: u64) {
  var rng = random.new(seed)
  rooms = if rng.below(3) == 0 { 16 } else { 2 + rng.below(15) }

  // These are pairs of a source and a room. A few rooms share a source, or want a second.
  var wishes = List.filled_by(1 + rng.below(rooms), number => {
    (if rng.below(8) == 0 { 1 + rng.below(rooms) } else { rooms - number }, number + 1)
  })

  wishes += List.filled_by(rng.below(3), _ => (1 + rng.below(rooms), 1 + rng.below(rooms)))
  rng.shuffle(edit wishes)
  sources = Set.of(wishes.map(it => it.0)).size
  trunks = if rng.below(2) == 0 { max(sources - rng.below(2), 1) } else { 1 + rng.below(16) }
  wiring = varied(edit rng, two_matrices(rooms, trunks), rooms)

  kinds = ["vista", "surround"].first_items(1 + rng.below(2))
  var all = wishes.map(((source, room)) => {
    Activity { signals: kinds.map(it => samples.signal("s{source}", "t{room}", it)) }
  })

  // As one activity, they have far fewer steps.
  signals = all.flat_map(it => copy it.signals)
  if signals.size <= 16 and rng.below(2) == 0 { all = [Activity { signals }] }

  found = together(wiring, all)
  contested = wishes.filter(wish => wishes.any(it => it.1 == wish.1 and it.0 != wish.0))
  if sources > trunks {
    expect clash_in(found) is some(clash)
      and clash.device == "m1"
      and (any trunk in 1..=trunks { clash.zone == "o{trunk}" })
      and clash.inputs.0 != clash.inputs.1
      and [clash.inputs.0, clash.inputs.1].all(port => wishes.any(it => port == "i{it.0}"))
  } else if contested.is_empty() {
    expect found is not :blocked(_)
  } else {
    expect clash_in(found) is some(clash)
      and clash.device == "m2"
      and contested.any(it => clash.zone == "o{it.1}")
      and clash.inputs.0 != clash.inputs.1
  }
}

// One activity that sends each of the first rooms the source of its own number.
fn save_all(rooms: Int) -> Edit {
  signals = own_sources(rooms).flat_map(it => copy it.signals)
  samples.save_activity("all", Activity { signals })
}

fn send(edit plan: Plan, proposals: [Edit]) -> Effects {
  change = Change { id: "change", base: plan.revision, edits: copy proposals }
  (after, given) = receipt.work_out(plan, change)
  plan = after
  given.effects.value
}

test "an activity is broken when it becomes too complex, and not again when it's then blocked" {
  vista = formats("vista")
  var house =
    ["m1", "m2"].map(name => add_device(name, Device { ..room_matrix(16), passes: vista }))
  for it in 1..=16 {
    house.push(connect("trunk{it}", "m1.o{it}", "m2.i{it}", "vista"))
  }

  for room in 1..=16 {
    house += [
      add_device("s{room}", Device { outputs: ports("out"), sends: vista }),
      add_device("t{room}", Device { inputs: ports("in"), accepts: vista }),
      connect("patch{room}", "s{room}.out", "m1.i{room}", "vista"),
      connect("wall{room}", "m2.o{room}", "t{room}.in", "vista"),
    ]
  }

  var plan = Plan.empty()
  expect send(edit plan, house + [save_all(12)]).traces["all"] is :working(_)
  larger = send(edit plan, [save_all(16)])
  expect larger.traces["all"] is :too_complex and larger.breaks == ["all"]
  pulled = send(edit plan, [samples.disconnect("patch1")])
  expect pulled.traces["all"] is :blocked(it) and it.faults is [:no_cable(_)]
  expect pulled.breaks.is_empty()
}
