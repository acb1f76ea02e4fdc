import ./activity { AtDevice, Clash, ConversionAtDevice, FormatAtDevice, InputAtZone, Link }
import ./samples {
  cable, converter, disc_and_box, formats, matrix, movie, ports, receiver, signal, theater,
  three_rooms, trace_in, watching, zone, zoned,
}
import ./wiring { Cable, Device, Wiring }

fn blocked_by(faults: [Fault]) -> Trace { :blocked(Blocked { faults: copy faults }) }
fn only(wanted: Signal) -> Activity { Activity { signals: [wanted] } }

test "a working activity has an input for each device on its way" {
  expect trace_in(theater()) is :working(setup)
    and setup.inputs == Map.of_pairs([("amp", "in1"), ("tv", "in1")])
}

test "a source or a destination can be at fault" {
  expect trace_in(theater(), only(signal("vcr", "tv", "vista")))
    == blocked_by([:no_such_device(AtDevice { device: "vcr" })])
  expect trace_in(theater(), only(signal("player", "amp", "vista")))
    == blocked_by([:not_accepted(FormatAtDevice { device: "amp", format: "vista" })])

  var wiring = theater()
  _ = wiring.replace_device("player", Device { outputs: ports("out"), sends: formats("vista") })
  expect trace_in(wiring)
    == blocked_by([:not_sent(FormatAtDevice { device: "player", format: "surround" })])
}

test "surround sound that's mixed down isn't surround sound, unless the activity says so" {
  var wiring = theater()
  expect wiring.add_device("mixer", converter("surround", "stereo"))
  expect wiring.add_device("bar", Device {
    inputs: ports("in"),
    accepts: formats("surround stereo"),
  })

  expect wiring.plug("near", cable("console.out", "mixer.in")) is none
  expect wiring.plug("far", cable("mixer.out", "bar.in", "surround stereo")) is none
  sound = signal("console", "bar", "surround")
  expect trace_in(wiring, only(sound))
    == blocked_by([:not_passed(FormatAtDevice { device: "mixer", format: "surround" })])
  expect trace_in(wiring, only(Signal { ..sound, arrives_as: "stereo" })) is :working(_)
}

test "picture and sound can't come in by different inputs of one device" {
  var wiring = theater()
  expect wiring.plug("short", cable("player.out", "amp.in1", "vista")) is none
  expect wiring.plug("fiber", cable("player.digital", "amp.in3", "surround")) is none
  expect trace_in(wiring)
    == blocked_by([:needs_two_inputs(Clash { device: "amp", inputs: ("in1", "in3") })])
}

test "signals share a longer route if their shortest ones clash" {
  var wiring = theater()
  expect wiring.add_device("switch", Device { ..receiver("in"), passes: formats("vista surround") })
  expect wiring.plug("short", cable("player.out", "switch.in")) is none
  expect wiring.plug("patch", cable("switch.out", "amp.in2")) is none
  expect wiring.plug("fiber", cable("player.digital", "amp.in3", "surround")) is none
  expect trace_in(wiring) is :working(setup) and setup.inputs["amp"] == "in2"
}

// Devices that send, pass and accept picture and sound, with these cables between them.
fn boxes_joined_by(cables: [Cable]) -> Wiring {
  var joined = Wiring.empty()
  both = formats("vista surround")
  box = Device { ..receiver("1 2 3", "1 2 3 4"), sends: both, accepts: both, passes: both }
  for number, laid in cables {
    for end in [laid.from, laid.to] { _ = joined.add_device(end.device, box) }
    expect joined.plug("{number}", laid) is none
  }

  joined
}

// Picture and sound each have a short way through the switch, by different inputs, and a long way
// round it. The switch's first cable is of no use to either.
fn switch_with_a_way_round() -> Wiring {
  boxes_joined_by([
    cable("console.1", "switch.3"),
    cable("player.1", "switch.1", "vista"),
    cable("player.2", "switch.2", "surround"),
    cable("switch.1", "tv.1"),
    cable("switch.2", "bar.1"),
    cable("player.3", "near.1"),
    cable("near.1", "far.1"),
    cable("far.1", "tv.2"),
    cable("far.2", "bar.2"),
  ])
}

fn concert() -> Activity {
  Activity { signals: [signal("player", "tv", "vista"), signal("player", "bar", "surround")] }
}

test "if two signals clash at a switch, only one of them goes the long way round" {
  expect trace_in(switch_with_a_way_round(), concert()) is :working(setup)
    and setup.routes.map(route => route.size) == [2, 3]
}

test "longer routes are reported if the steps run out before the shortest are found" {
  wiring = switch_with_a_way_round()
  var lengths = List.filled_by(200, steps => {
    found = trace_activity(Network(wiring), concert(), steps)
    if found is :working(setup) { setup.routes.map(route => route.size) } else { [] }
  })

  lengths.dedup()
  expect lengths == [[], [3, 3], [2, 3]]
}

test "a clash that can be avoided isn't blamed in place of one that can't" {
  // The switch's third input keeps the sound away from the scaler, but nothing can spare the amp.
  wiring = boxes_joined_by([
    cable("player.1", "switch.1", "vista"),
    cable("player.2", "switch.2", "surround"),
    cable("player.3", "near.1"),
    cable("near.1", "switch.3"),
    cable("near.2", "scaler.2", "surround"),
    cable("switch.1", "scaler.1", "vista"),
    cable("switch.2", "amp.2", "surround"),
    cable("scaler.1", "amp.1", "vista"),
    cable("scaler.2", "amp.3", "surround"),
  ])

  wanted = Activity { signals: ["vista", "surround"].map(it => signal("player", "amp", it)) }
  expect trace_in(wiring, wanted)
    == blocked_by([:needs_two_inputs(Clash { device: "amp", inputs: ("1", "2") })])
}

test "three cables that don't carry the picture are blamed, and not the devices around them" {
  wiring = boxes_joined_by([
    cable("player.1", "switch.1", "surround"),
    cable("switch.1", "amp.1", "surround"),
    cable("amp.1", "splitter.1", "surround"),
    cable("splitter.1", "tv.1"),
  ])

  expect trace_in(wiring, only(signal("player", "tv", "vista")))
    == blocked_by(["0", "1", "2"].map(it => Fault.not_carried(Link { cable: it, format: "vista" })))
}

// The cables "a", "b" and "c" join a player, two boxes and a TV. These are the picture's faults.
fn faults_through(first: Device, second: Device, b: Str) -> List<Fault> {
  var wiring = Wiring.empty()
  expect wiring.add_device("player", Device { outputs: ports("out"), sends: formats("vista") })
  expect wiring.add_device("first", first) and wiring.add_device("second", second)
  expect wiring.add_device("tv", Device { inputs: ports("in"), accepts: formats("flat vista") })
  expect wiring.plug("a", cable("player.out", "first.in", "flat vista")) is none
  expect wiring.plug("b", cable("first.out", "second.in", b)) is none
  expect wiring.plug("c", cable("second.out", "tv.in", "flat vista")) is none
  :blocked(blocked) = trace_in(wiring, watching("player", "tv")) else return []
  blocked.faults
}

test "an old receiver and its cable are blamed, and not the splitter after them" {
  avr = Device { ..converter("vista", "flat"), passes: formats(each("flat", "")) }
  expect faults_through(avr, samples.switch("flat vista"), b: "flat") == [
    :not_passed(FormatAtDevice { device: "first", format: "vista" }),
    :not_carried(Link { cable: "b", format: "vista" }),
  ]
}

test "the wrong one of a pair of extenders is blamed" {
  expect faults_through(converter("vista", "packets"), converter("packets", "flat"), b: "packets")
    == [:not_converted(ConversionAtDevice { device: "second", from: "packets", to: "vista" })]
}

test "a device can play its own signal with no cable" {
  var wiring = Wiring.empty()
  expect wiring.add_device("tv", Device { sends: formats("vista"), accepts: formats("vista") })
  expect trace_in(wiring, only(signal("tv", "tv", "vista")))
    == :working(Setup { inputs: Map(), routes: [[]] })
}

test "an activity isn't reported working if the search runs out of steps" {
  expect trace_activity(Network(theater()), movie(), steps: 5) == :too_complex
}

test "the faults that were found before the steps ran out are reported" {
  wanted = Activity { signals: [signal("vcr", "tv", "vista"), signal("player", "tv", "vista")] }
  expect trace_activity(Network(theater()), wanted, steps: 1)
    == blocked_by([:no_such_device(AtDevice { device: "vcr" })])
}

test "a missing device is named even if the steps run out on an earlier signal" {
  wanted = Activity { signals: [signal("player", "tv", "vista"), signal("vcr", "tv", "vista")] }
  expect trace_activity(Network(theater()), wanted, steps: 1)
    == blocked_by([:no_such_device(AtDevice { device: "vcr" })])
}

test "a source that doesn't send the format is named even if the steps run out on its signal" {
  expect trace_activity(Network(theater()), only(signal("amp", "tv", "vista")), steps: 1)
    == blocked_by([:not_sent(FormatAtDevice { device: "amp", format: "vista" })])
}

test "a picture isn't lowered and raised again if another input is as short" {
  var wiring = Wiring.empty()
  player = Device {
    ..converter("vista", "flat"),
    outputs: ports("o1 o2"),
    sends: formats("vista surround"),
  }

  avr = Device { ..receiver("i1 i2", "out spare"), converts: converter("flat", "vista").converts }
  expect wiring.add_device("player", player)
  expect wiring.add_device("avr", each(avr, zoned(avr, [("A", zone("spare"))])))
  expect wiring.add_device("tv", Device { inputs: ports("in"), accepts: formats("vista") })
  expect wiring.plug("old", cable("player.o1", "avr.i1", "flat surround")) is none
  expect wiring.plug("new", cable("player.o2", "avr.i2", "vista surround")) is none
  expect wiring.plug("screen", cable("avr.out", "tv.in", "vista")) is none

  (picture, sound) = (signal("player", "tv", "vista"), signal("player", "avr", "surround"))
  signals: List<Signal> = each([picture, sound], [sound, picture])
  for found in [
    trace_in(wiring, Activity { signals }),
    trace_together(Network(wiring), signals.map(only)),
  ] {
    expect found is :working(setup)
      and setup.inputs["avr"] == "i2"
      and setup.routes.all(route => route[0].cable == "new")
  }
}

// ## Zones

fn settings_in(wiring: Wiring, wanted: Activity) -> Text {
  json.encode(trace_in(wiring, wanted)).cut_text(`,"routes"`).0
}

test "a device shows what its main selection is on, whatever its zones are on" {
  expect settings_in(three_rooms(), disc_and_box("mx", "den"))
    == `{"status":"working","inputs":{"mx":"i1","den":"in"},"zones":{"mx":{"A":"i2"}}`
  expect json.encode(trace_in(three_rooms(), disc_and_box("mx", "hall")))
    == `{"status":"blocked","faults":[{"kind":"needs_two_inputs","device":"mx","inputs":["i1","i2"]}]}`
}

test "several selections can be on one input, and one can't be on two" {
  everywhere = Activity { signals: ["den", "bed", "hall"].map(it => signal("box", it, "vista")) }
  expect trace_in(three_rooms(), everywhere) is :working(setup)
    and setup.inputs["mx"] == "i2"
    and setup.zones["mx"].values() == ["i2", "i2"]
  expect trace_in(three_rooms(), disc_and_box("bed", "bed"))
    == blocked_by([:needs_two_inputs(Clash { device: "mx", zone: "B", inputs: ("i1", "i2") })])
}

test "a source's own signal leaves by a zone's output with no selection" {
  var wiring = three_rooms()
  _ = wiring.replace_device("mx", Device { ..samples.two_zone_matrix(), sends: formats("vista") })
  expect settings_in(wiring, watching("mx", "den")) == `{"status":"working","inputs":{"den":"in"}`
}

// The zone S feeds a scaler, which comes back to the matrix.
fn rooms_with_scaler() -> Wiring {
  var wiring = three_rooms()
  zones = [(Name("A"), zone("o1")), (Name("B"), zone("o2")), (Name("S"), zone("o4"))]
  _ = wiring.replace_device("mx", zoned(matrix("i1 i2 i3", "o1 o2 o3 o4"), zones))
  expect wiring.add_device("scaler", converter("vista", "flat"))
  expect wiring.plug("c6", cable("mx.o4", "scaler.in", "vista flat")) is none
  expect wiring.plug("c7", cable("scaler.out", "mx.i3", "vista flat")) is none
  wiring
}

fn flattened(from: Str, to: Str) -> Activity {
  only(Signal { from, to, format: "vista", arrives_as: "flat" })
}

test "a route can go through a device again by another selection" {
  expect trace_in(rooms_with_scaler(), flattened("disc", "bed")) is :working(setup)
    and setup.routes[0].map(link => link.cable) == ["c1", "c6", "c7", "c4"]
    and json.encode(setup.inputs) == `{"scaler":"in","bed":"in"}`
    and json.encode(setup.zones) == `{"mx":{"S":"i1","B":"i3"}}`
}

test "a route never goes through its own source or destination" {
  var wiring = rooms_with_scaler()
  _ = wiring.replace_device("mx", Device { ..wiring.devices["mx"], sends: formats("vista") })
  expect trace_in(wiring, each(flattened("mx", "bed"), flattened("disc", "mx"))) is :blocked(it)
    and it.faults is [:not_converted(_)]
}

test "an input that a zone can't select is listed before the other faults of that pass" {
  var wiring = three_rooms()
  picky = zoned(matrix(), [("B", zone("o2", "i1"))])
  _ = wiring.replace_device("mx", Device { ..picky, passes: Set() })
  expect wiring.plug("c2", cable("box.out", "mx.i2", "")) is none
  expect wiring.plug("c4", cable("mx.o2", "bed.in", "")) is none
  expect trace_in(wiring, watching("box", "bed")) == blocked_by([
    :not_carried(Link { cable: "c2", format: "vista" }),
    :not_selectable(InputAtZone { device: "mx", zone: "B", input: "i2" }),
    :not_passed(FormatAtDevice { device: "mx", format: "vista" }),
    :not_carried(Link { cable: "c4", format: "vista" }),
  ])
}

test "a zone whose clash alone prevents the activity is named, and not the rooms after it" {
  // Sending the sound the long way round would only make both rooms clash.
  var wiring = boxes_joined_by([
    cable("player.1", "switch.1", "vista"),
    cable("player.2", "switch.2", "surround"),
    cable("switch.1", "tv.1"),
    cable("switch.2", "bar.1"),
    cable("player.3", "near.1", "surround"),
    cable("near.1", "far.1"),
    cable("far.1", "tv.2"),
    cable("far.2", "bar.2"),
  ])

  _ = wiring.replace_device("switch", zoned(wiring.devices["switch"], [("A", zone("1 2"))]))
  signals =
    ["tv", "bar"].flat_map(room => ["vista", "surround"].map(it => signal("player", room, it)))
  expect trace_in(wiring, Activity { signals })
    == blocked_by([:needs_two_inputs(Clash { device: "switch", zone: "A", inputs: ("1", "2") })])
}

test "a zone takes the one input that suits both signals, after those that suit only one" {
  var wiring = boxes_joined_by([cable("player.1", "near.1"), cable("switch.1", "tv.1")])
  switch = Device { ..wiring.devices["switch"], inputs: ports("1 2 3 4 5") }
  _ = wiring.replace_device("switch", zoned(switch, [("A", zone("1"))]))
  expect wiring.plug("both", cable("near.1", "switch.5")) is none
  _ = wiring.replace_device("player", Device {
    ..wiring.devices["player"],
    outputs: ports("1 2 3 4 5"),
  })

  for number, format in ["vista", "surround", "vista", "surround"] {
    direct = cable("player.{number + 2}", "switch.{number + 1}", format)
    expect wiring.plug("direct {number}", direct) is none
  }

  wanted = Activity { signals: ["vista", "surround"].map(it => signal("player", "tv", it)) }
  expect trace_in(wiring, wanted) is :working(setup) and setup.zones["switch"]["A"] == "5"
}
