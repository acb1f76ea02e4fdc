import ./activity { ConversionAtDevice, Fault, FormatAtDevice }
import ./blame
import ./samples { cable, converter, receiver, signal, theater }
import ./wiring { Device }

fn link(name: Str, format: Str) -> Link { Link { cable: name, format } }

fn route_in(wiring: Wiring, wanted: Signal, inputs: Limits = Map()) -> List<Link>? {
  var budget = Budget { steps: 1000 }
  Network(wiring).sound_route(wanted, inputs, edit budget)
}

fn picture_faults(wiring: Wiring) -> List<Fault> {
  var budget = Budget { steps: 1000 }
  picture = signal("player", "tv", "vista")
  route = blame.nearest_route(Network(wiring), picture, edit budget) else panic("there's a gap")
  blame.faults_along(wiring, picture, route)
}

// The picture reaches the TV by way of a pair of extenders, as packets.
fn extended_theater() -> Wiring {
  var wiring = theater()
  expect wiring.add_device("near", converter("vista", "packets"))
  expect wiring.add_device("far", converter("packets", "vista"))
  expect wiring.plug("long", cable("amp.out", "near.in")) is none
  expect wiring.plug("wall", cable("near.out", "far.in", "packets")) is none
  expect wiring.plug("last", cable("far.out", "tv.in1")) is none
  wiring
}

test "a route names the format on each cable" {
  expect route_in(extended_theater(), signal("player", "tv", "vista")) == [
    link("short", "vista"),
    link("long", "vista"),
    link("wall", "packets"),
    link("last", "vista"),
  ]
}

test "a route keeps to the inputs that have been chosen" {
  var wiring = theater()
  expect wiring.plug("fiber", cable("player.digital", "amp.in3")) is none
  sound = signal("player", "amp", "surround")
  amp = Selection { device: "amp" }
  expect route_in(wiring, sound, Map.of_pairs([(amp, Limit.only("in3"))]))
    == [link("fiber", "surround")]
  expect route_in(wiring, sound, Map.of_pairs([(amp, Limit.only("in2"))])) is none
}

test "a device that only accepts a format doesn't hand it on" {
  expect route_in(theater(), signal("player", "tv", "surround")) is none
}

test "the nearest route blames the one cable or device that's at fault" {
  var wiring = extended_theater()
  expect wiring.plug("wall", cable("near.out", "far.in", "stereo")) is none
  expect picture_faults(wiring) == [:not_carried(link("wall", "packets"))]

  wiring = extended_theater()
  _ = wiring.replace_device("near", converter("surround", "packets"))
  expect picture_faults(wiring)
    == [:not_converted(ConversionAtDevice { device: "near", from: "vista", to: "packets" })]

  wiring = extended_theater()
  _ = wiring.replace_device("amp", Device { ..receiver("in1"), passes: Set() })
  expect picture_faults(wiring) == [:not_passed(FormatAtDevice { device: "amp", format: "vista" })]
}

test "a device that would work isn't blamed for the faults that come before it" {
  var wiring = extended_theater()
  _ = wiring.replace_device("near", converter("surround", "packets"))
  expect wiring.plug("long", cable("amp.out", "near.in", "vista")) is none
  expect wiring.plug("wall", cable("near.out", "far.in", each("", "stereo"))) is none
  expect picture_faults(wiring) == [
    :not_converted(ConversionAtDevice { device: "near", from: "vista", to: "packets" }),
    :not_carried(link("wall", "packets")),
  ]
}

test "a gap lists the devices on each side of it" {
  var wiring = extended_theater()
  wiring.unplug("wall")
  expect Network(wiring).gap(signal("player", "tv", "vista"))
    == Gap { from: ["player", "amp", "near"], to: ["tv", "far"] }
}

test "a search stops when its budget is spent" {
  var budget = Budget { steps: 3 }
  expect Network(theater())
    .sound_route(signal("player", "tv", "vista"), Map(), edit budget) fails OutOfSteps {}
}
