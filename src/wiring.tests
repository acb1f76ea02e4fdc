import ./samples { cable, listed, receiver, theater, zone, zoned }

test "a cable that wants a taken port is refused, with the cables that are in its way" {
  var wiring = theater()
  expect wiring.plug("new", cable("console.out", "amp.in1"))
    == :port_taken(Rivals { cables: ["short"] })
  expect wiring.plug("new", cable("player.out", "tv.in1"))
    == :port_taken(Rivals { cables: ["short", "long"] })
  expect wiring.cables == theater().cables

  wiring.unplug("short")
  expect wiring.plug("new", cable("console.out", "amp.in1")) is none
}

test "a cable runs from an output to an input with the same connector" {
  var wiring = theater()
  expect wiring.plug("new", cable("vcr.out", "amp.in2")) is some(:no_such_output(_))
  expect wiring.plug("new", cable("tv.in2", "amp.in2")) is some(:no_such_output(_))
  expect wiring.plug("new", cable("console.out", "amp.in9")) is some(:no_such_input(_))
  expect wiring.plug("new", cable("console.out", "amp.in3"))
    == :different_connectors(Connectors { output: "hdmi", input: "optical" })
}

test "moving a cable frees the port that it leaves" {
  var wiring = theater()
  expect wiring.plug("short", cable("player.out", "amp.in2")) is none
  expect wiring.plug("new", cable("console.out", "amp.in1")) is none
}

test "an input and an output may share a name" {
  var wiring = theater()
  expect wiring.add_device("extender", receiver("hdmi", "hdmi"))
  expect wiring.plug("near", cable("console.out", "extender.hdmi")) is none
  expect wiring.plug("far", cable("extender.hdmi", "tv.in2")) is none
}

test "removing a device lists its cables" {
  var wiring = theater()
  expect wiring.remove_device("tv").keys() == ["long"]
  expect wiring.cables.keys() == ["short"] and not wiring.devices.has("tv")
}

// ## Replacing a device

test "a replacement takes cables in other ports with the same connector, and lists the rest" {
  var wiring = theater()
  expect wiring.plug("fiber", cable("console.digital", "amp.in3")) is none
  expect wiring.replace_device("amp", receiver("a b", "monitor"))
    == Map.of_pairs([("fiber", cable("console.digital", "amp.in3"))])
  expect wiring.cables.values() == [cable("player.out", "amp.a"), cable("amp.monitor", "tv.in1")]
}

test "a cable keeps the port of the same name, even if an earlier cable is left without one" {
  var wiring = theater()
  expect wiring.plug("games", cable("console.out", "amp.in2")) is none
  expect wiring.replace_device("amp", receiver("in2")).keys() == ["short"]
  expect wiring.cables["games"] == cable("console.out", "amp.in2")
}

test "a port of the same name doesn't keep a cable that has another connector" {
  var wiring = theater()
  expect wiring.replace_device("amp", receiver("in1:optical in2")).is_empty()
  expect wiring.cables["short"] == cable("player.out", "amp.in2")
}

test "a cable keeps the output of the same name, whatever zone that's now in" {
  var wiring = theater()
  plain = receiver("in1", "z2 out")
  rezoned = zoned(plain, [("A", zone("z2")), ("B", zone("out"))])
  for amp in [zoned(plain, [("A", zone("out"))]), rezoned, plain] {
    expect wiring.replace_device("amp", amp).is_empty() and wiring.cables == theater().cables
  }
}

test "a cable that was in no zone isn't moved to a zone's output" {
  var wiring = theater()
  patio = [(Name("patio"), zone("z2"))]
  expect wiring.replace_device("amp", zoned(receiver("in1", "z2 sub"), patio)).is_empty()
  expect wiring.cables["long"].from.port == "sub"
  expect wiring.replace_device("amp", zoned(receiver("in1", "z2"), patio)).keys() == ["long"]
}

test "a cable moves to an input whichever zones can select that" {
  var wiring = theater()
  expect wiring.replace_device("amp", zoned(receiver("a b"), [("A", zone("out", "b"))])).is_empty()
  expect wiring.cables["short"].to.port == "a"
}

// The amp has `short` in "in1" and `games` in "in2".
fn theater_with_games() -> Wiring {
  var wiring = theater()
  expect wiring.plug("games", cable("console.out", "amp.in2")) is none
  wiring
}

test "a listed cable takes its port even from the cable that's in it, which takes what's left" {
  var wiring = theater_with_games()
  expect wiring.replace_device("amp", receiver("a in1 in2"), listed("in2:in1")).is_empty()
  expect wiring.cables["games"].to.port == "in1" and wiring.cables["short"].to.port == "a"
  expect wiring.replace_device("amp", receiver("a"), listed("in1:a")).keys() == ["short"]
}

test "a listed cable that can't go to its port is unmatched, and disturbs no other" {
  var wiring = theater()
  expect wiring.plug("fiber", cable("console.digital", "amp.in3")) is none
  amp = receiver("a in1 in3:optical")
  expect wiring.replace_device("amp", amp, listed("in3:in1")).keys() == ["fiber"]
  expect wiring.cables.entry_list() == theater().cables.entry_list()
}

test "an entry is only about its own side of the device that's replaced" {
  var wiring = theater()
  amp = receiver("in1 in2 out", "out in1 in2")

  // `long` is in the TV's "in1", and `short` in the player's "out".
  expect wiring.replace_device("amp", amp, listed("in1:in2 out:in1", "in1:in2")).is_empty()
  expect wiring.cables.values() == [cable("amp.out", "tv.in1"), cable("player.out", "amp.in2")]
}

test "a cable that's listed for its own port stays, whatever zone that's now in" {
  var wiring = theater_with_games()
  amp = zoned(receiver("in1 in2"), [("A", zone("out"))])
  expect wiring.replace_device("amp", amp, listed("in1:in1", "out:out")).is_empty()
  expect wiring.cables.entry_list() == theater_with_games().cables.entry_list()
}

test "a cable that's listed for an output in another zone is unmatched" {
  var wiring = theater()
  amp = zoned(receiver("in1", "out a2 b main"), [("A", zone("out a2")), ("B", zone("b"))])
  expect wiring.replace_device("amp", amp).is_empty()
  expect wiring.replace_device("amp", amp, listed(outputs: "out:a2")).is_empty()
  expect wiring.replace_device("amp", amp, listed(outputs: each("a2:b", "a2:main")))
    == Map.of_pairs([("long", cable("amp.a2", "tv.in1"))])
}

type Connector = hdmi | optical | coax
type FewConnectors = List<Connector> where it.size <= 8

fn numbered_ports(connectors: [Connector]) -> Ports {
  var ports = Map<Name, Name>()
  for number, connector in connectors { ports["{number}"] = connector.name }
  ports
}

test "a replacement matches as many cables as it has ports for" (
  was: FewConnectors,
  now: FewConnectors,
  at_source: Bool,
) {
  var wiring = Wiring.empty()
  expect wiring.add_device("source", Device { outputs: numbered_ports(was) })
  expect wiring.add_device("target", Device { inputs: numbered_ports(was) })
  for number in 0..was.size {
    expect wiring.plug("{number}", cable("source.{number}", "target.{number}")) is none
  }

  replacement = Device { inputs: numbered_ports(now), outputs: numbered_ports(now) }
  unmatched = wiring.replace_device(if at_source { "source" } else { "target" }, replacement)
  shortfall = Connector.all.sum(kind => {
    max(was.count(it => it == kind) - now.count(it => it == kind), 0)
  })

  expect unmatched.size == shortfall
}
