// Traces plans that are wired as houses are, and are far larger than those in trace_model.tests.
// There's only one run of cables to each room, so the right answer is known without a search.
import random
import ./activity { Activity, Clash, ConversionAtDevice, Fault, FormatAtDevice, Link, Signal }
import ./samples { cable, converter, formats, ports, room_matrix, signal, trace_in, watching }
import ./search { Network }
import ./trace { Blocked, Trace }
import ./wiring { Conversion, Device, Name, Wiring }

// The formats of picture and of sound, from the worst to the best.
fn formats_of(kind: Str, grades: Int) -> List<Name> {
  List.filled_by(grades, grade => Name("{kind}{grade}"))
}

// A player feeds an amp, which can lower any format to any worse one. A splitter then feeds each
// room's TV, by way of a pair of extenders that put each format into packets and take it out again.
fn house(grades: Int, rooms: Int) -> Wiring {
  plain = formats_of("picture", grades) + formats_of("sound", grades)
  var lowerings = Set<Conversion>()
  for kind in ["picture", "sound"] {
    names = formats_of(kind, grades)
    for grade, from in names {
      for to in names[..grade] { lowerings.add(Conversion { from, to }) }
    }
  }

  all = Set.of(plain)
  box = Device { inputs: ports("in"), outputs: ports("out") }
  outputs = ports(List.filled_by(rooms, room => "{room}").join(" "))
  var wiring = Wiring.empty()
  expect wiring.add_device("player", Device { ..box, sends: all })
  expect wiring.add_device("amp", Device { ..box, passes: all, converts: lowerings })
  expect wiring.add_device("splitter", Device { ..box, outputs, passes: all })
  expect wiring.plug("short", cable("player.out", "amp.in", plain.join(" "))) is none
  expect wiring.plug("trunk", cable("amp.out", "splitter.in", plain.join(" "))) is none

  packing = Set.of(plain.map(format => Conversion { from: format, to: "packed_{format}" }))
  unpacking = Set.of(packing.map(it => Conversion { from: it.to, to: it.from }))
  packed = packing.map(it => copy it.to)
  for room in 0..rooms {
    expect wiring.add_device("near{room}", Device { ..box, converts: packing })
    expect wiring.add_device("far{room}", Device { ..box, converts: unpacking })
    expect wiring.add_device("tv{room}", Device { ..box, accepts: all })
    for name, laid in Map.of_pairs([
      ("patch", cable("splitter.{room}", "near{room}.in", plain.join(" "))),
      ("wall", cable("near{room}.out", "far{room}.in", packed.join(" "))),
      ("last", cable("far{room}.out", "tv{room}.in", plain.join(" "))),
    ]) {
      expect wiring.plug("{name}{room}", laid) is none
    }
  }

  wiring
}

test "the best picture and sound can be sent to all four rooms of a house" {
  party = List
    .filled_by(4, room => ["picture7", "sound7"].map(it => signal("player", "tv{room}", it)))
    .join([])
  expect trace_in(house(grades: 8, rooms: 4), Activity { signals: party }) is :working(_)
}

test "an extender that's replaced is blamed for the conversion that it used to make" {
  var wiring = house(grades: 8, rooms: 1)
  _ = wiring.replace_device("far0", Device { inputs: ports("in"), outputs: ports("out") })
  lost = ConversionAtDevice { device: "far0", from: "packed_picture7", to: "picture7" }
  expect trace_in(wiring, Activity { signals: [signal("player", "tv0", "picture7")] })
    == :blocked(Blocked { faults: [:not_converted(lost)] })
}

// From one to 16 signals, to any of the rooms.
fn some_signals(edit rng: random.Rng, grades: Int, rooms: Int) -> List<Signal> {
  pool = formats_of("picture", grades) + formats_of("sound", grades)
  List.filled_by(1 + rng.below(16), _ => {
    signal("player", "tv{rng.below(rooms)}", pool[rng.below(pool.size)])
  })
}

// 32 rooms take 99 of the 100 devices that a plan may have.
test "an activity works however many rooms the house has" (seed: u64) {
  var rng = random.new(seed)
  (grades, rooms) = (1 + rng.below(8), 1 + rng.below(32))
  signals = some_signals(edit rng, grades, rooms)
  expect trace_in(house(grades, rooms), Activity { signals }) is :working(_)
}

test "a cable that drops a format is named however many rooms the house has" (seed: u64) {
  var rng = random.new(seed)
  (grades, rooms) = (1 + rng.below(8), 1 + rng.below(32))
  signals = some_signals(edit rng, grades, rooms)
  var wiring = house(grades, rooms)
  :working(setup) = trace_in(wiring, Activity { signals }) else panic("the house works")
  route = setup.routes[rng.below(signals.size)]
  link = route[rng.below(route.size)]
  var older = copy wiring.cables[link.cable]
  older.carries = Set.of(older.carries.keys().filter(format => format != link.format))
  expect wiring.plug(link.cable, older) is none
  expect trace_in(wiring, Activity { signals })
    == :blocked(Blocked { faults: [:not_carried(link)] })
}

// ## A row of devices, some of them too old for the picture

// A device that scales "fine" down to "coarse", or up, can also leave it alone.
fn scaler(from: Str, to: Str) -> Device {
  Device { ..converter(from, to), passes: formats("fine coarse") }
}

// Each device, and the format that it puts out when it's handed a "fine" picture.
fn some_devices(edit rng: random.Rng) -> List<(Device, Name)> {
  relay = Device { inputs: ports("in"), outputs: ports("out"), passes: formats("fine coarse") }

  // If there were scalers of both kinds, they could really get round what's between them.
  scaling = if rng.below(2) == 0 { scaler("fine", "coarse") } else { scaler("coarse", "fine") }
  source = if rng.below(2) == 0 { relay } else { scaling }
  var row: List<(Device, Name)> = [(Device { ..source, sends: formats("fine") }, "fine")]
  for _ in 0..rng.below(8) {
    match rng.below(5) {
      0 => row.push((scaling, "fine"))
      1 => row.push((Device { ..relay, passes: formats("coarse") }, "fine"))
      2 => row += [
        (converter("fine", "packets"), "packets"),
        (converter("packets", "fine"), "fine"),
      ]
      else => row.push((relay, "fine"))
    }
  }

  row
}

// Wires the row to a TV, with an old cable after each device that `has_old_cable`, and checks that
// the trace blames just what's too old for a "fine" picture.
fn check_row(row: [(Device, Name)], has_old_cable: [Bool]) {
  var wiring = Wiring.empty(), too_old = List<Fault>()
  for number, (device, _) in row { expect wiring.add_device("{number}", device) }
  tv = Device { inputs: ports("in"), accepts: formats("fine coarse") }
  expect wiring.add_device("{row.size}", tv)

  for number, (device, format) in row {
    if device.passes == formats("coarse") or device == converter("fine", "coarse") {
      too_old.push(:not_passed(FormatAtDevice { device: "{number}", format }))
    }

    is_old = has_old_cable[number]
    carries = if is_old { "coarse packed" } else { "coarse packed {format}" }
    expect wiring.plug("{number}", cable("{number}.out", "{number + 1}.in", carries)) is none
    if is_old {
      too_old.push(:not_carried(Link { cable: "{number}", format }))
    }
  }

  found = trace_in(wiring, Activity { signals: [signal("0", "{row.size}", "fine")] })
  if too_old.is_empty() {
    expect found is :working(_)
    return
  }

  // A box that only lowers the picture is at fault whichever it's handed, so the nearest route may
  // ask it to raise one instead.
  :blocked(Blocked { faults }) = found else panic("it isn't blocked")
  expect faults == too_old or faults.any(fault => {
    fault is :not_converted(it) and wiring.devices[it.device] == converter("fine", "coarse")
  })
}

test "the cables and devices that are too old are blamed, and nothing else is" (seed: u64) {
  var rng = random.new(seed)
  row = some_devices(edit rng)
  check_row(row, row.map(_ => rng.below(2) == 0))
}

// A pair of extenders that takes either picture through a wall.
fn extenders_for_both() -> List<(Device, Name)> {
  var near = converter("fine", "packets"), far = converter("packets", "fine")
  near.converts.add(Conversion { from: "coarse", to: "packed" })
  far.converts.add(Conversion { from: "packed", to: "coarse" })
  [(near, "packets"), (far, "fine")]
}

test "whatever lowers the picture on its way to a good splitter is blamed" (seed: u64) {
  var rng = random.new(seed)
  (splitter, lowering) = (samples.switch("fine coarse"), converter("fine", "coarse"))
  var row: List<(Device, Name)> = [(Device { ..splitter, sends: formats("fine") }, "fine")]
  for _ in 0..rng.below(7) {
    match rng.below(7) {
      0 => row.push((lowering, "fine"))
      1 => row.push((scaler("fine", "coarse"), "fine"))
      2 => row.push((samples.switch("coarse"), "fine"))
      3 => row += extenders_for_both()
      4 => row.push((splitter, "fine"))
      else => row.push((Device { ..lowering, passes: formats("coarse") }, "fine"))
    }
  }

  has_old_cable = row[1..].map(_ => rng.below(2) == 0) + [true, false]
  check_row(row + [(splitter, Name("fine"))], has_old_cable)
}

test "a wrong extender is blamed, and not the good one or the splitter after an old cable" {
  var wiring = Wiring.empty()
  (splitter, also) = (samples.switch("fine coarse"), formats(each("", "infrared")))
  for number, device in [
    Device { ..splitter, sends: formats("fine") },
    Device { ..converter("fine", "packets"), passes: also },
    Device { ..converter("packets", "coarse"), passes: also },
    splitter,
    Device { ..splitter, accepts: formats("fine") },
  ] {
    expect wiring.add_device("{number}", device)
  }

  for number, carries in ["fine", "packets", "coarse", "fine coarse"] {
    expect wiring.plug("{number}", cable("{number}.out", "{number + 1}.in", carries)) is none
  }

  expect trace_in(wiring, Activity { signals: [signal("0", "4", "fine")] }) == :blocked(Blocked {
    faults: [
      :not_converted(ConversionAtDevice { device: "2", from: "packets", to: "fine" }),
      :not_carried(Link { cable: "2", format: "fine" }),
    ],
  })
}

// ## Rooms at once

// Eight sources feed a row of matrices, each joined to the next by eight cables. Each output of the
// last feeds a room's receiver, which feeds a TV and eight speakers.
fn eight_rooms(matrices: Int) -> Wiring {
  var wiring = Wiring.empty()
  both = formats("vista surround")
  source = Device { outputs: ports("out"), sends: both }
  receiver = Device { inputs: ports("in"), outputs: ports("0 1 2 3 4 5 6 7 8"), passes: both }
  for number in 0..matrices { expect wiring.add_device("mx{number}", room_matrix(8)) }
  for room in 1..=8 {
    expect wiring.add_device("source{room}", source) and wiring.add_device("amp{room}", receiver)
    var from = "source{room}.out"
    for number in 0..matrices {
      expect wiring.plug("trunk{number}{room}", cable(from, "mx{number}.i{room}")) is none
      from = "mx{number}.o{room}"
    }

    expect wiring.plug("wall{room}", cable(from, "amp{room}.in")) is none
    for number, wanted in party_in(room).signals {
      expect wiring.add_device(wanted.to, Device {
        inputs: ports("in"),
        accepts: formats(wanted.format),
      })

      expect wiring.plug(wanted.to, cable("amp{room}.{number}", "{wanted.to}.in")) is none
    }
  }

  wiring
}

fn party_in(room: Int) -> Activity {
  sound = List.filled_by(8, it => signal("source{room}", "speaker{room}{it}", "surround"))
  Activity { signals: [signal("source{room}", "tv{room}", "vista")] + sound }
}

fn eight_parties() -> List<Activity> { List.filled_by(8, number => party_in(number + 1)) }

test "eight rooms can each play a source of their own, but one room can't play two" {
  (wiring, parties) = (eight_rooms(matrices: 1), eight_parties())
  expect trace.trace_together(Network(wiring), parties) is :working(setup)
    and setup.routes.size == 72
    and setup.zones["mx0"].size == 8
    and every room in 1..=8 { setup.zones["mx0"]["o{room}"] == "i{room}" }

  clash = Clash { device: "mx0", zone: "o2", inputs: ("i2", "i1") }
  expect trace.trace_together(Network(wiring), parties + [watching("source1", "tv2")])
    == :blocked(Blocked { faults: [:needs_two_inputs(clash)] })
}

test "activities that are traced together each bring their own steps" {
  wiring = house(grades: 8, rooms: 32)
  all = List.filled_by(50, number => {
    Activity { signals: List.filled(8, signal("player", "tv{number % 32}", "picture7")) }
  })

  expect trace.trace_together(Network(wiring), all) is :working(setup) and setup.routes.size == 400
}

test "rooms share out the cables between two matrices" (seed: u64) {
  var rng = random.new(seed), parties = eight_parties()
  rng.shuffle(edit parties)
  asked = parties.first_items(1 + rng.below(8))
  expect trace.trace_together(Network(eight_rooms(matrices: 2)), asked) is :working(_)
}

test "a clash at a large matrix is found without trying each of its inputs" {
  var wiring = Wiring.empty(), all = List<Activity>()
  vista = formats("vista")
  expect wiring.add_device("mx", room_matrix(49))
  for room in 1..=49 {
    expect wiring.add_device("source{room}", Device { outputs: ports("out"), sends: vista })
    expect wiring.add_device("tv{room}", Device { inputs: ports("in"), accepts: vista })
    expect wiring.plug("patch{room}", cable("source{room}.out", "mx.i{room}")) is none
    expect wiring.plug("wall{room}", cable("mx.o{room}", "tv{room}.in")) is none
    all.push(Activity { signals: List.filled(16, signal("source{room}", "tv{room}", "vista")) })
  }

  clash = Clash { device: "mx", zone: "o49", inputs: ("i49", "i1") }
  expect trace.trace_together(Network(wiring), all + [watching("source1", "tv49")])
    == :blocked(Blocked { faults: [:needs_two_inputs(clash)] })
}
