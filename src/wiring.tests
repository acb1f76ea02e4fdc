import ./samples { cable, receiver, theater }

test "a cable that wants a taken port is refused, with the cables that are in its way" {
  var wiring = theater()
  expect wiring.plug("new", cable("console.out", "amp.in1"))
    == :port_taken(Rivals { cables: ["short"] })
  expect wiring.plug("new", cable("player.out", "tv.in1"))
    == :port_taken(Rivals { cables: ["short", "long"] })
  expect wiring.cables == theater().cables

  wiring.unplug("short")
  expect wiring.plug("new", cable("console.out", "amp.in1")) is none
}

test "a cable runs from an output to an input with the same connector" {
  var wiring = theater()
  expect wiring.plug("new", cable("vcr.out", "amp.in2")) is some(:no_such_output(_))
  expect wiring.plug("new", cable("tv.in2", "amp.in2")) is some(:no_such_output(_))
  expect wiring.plug("new", cable("console.out", "amp.in9")) is some(:no_such_input(_))
  expect wiring.plug("new", cable("console.out", "amp.in3"))
    == :different_connectors(Connectors { output: "hdmi", input: "optical" })
}

test "moving a cable frees the port that it leaves" {
  var wiring = theater()
  expect wiring.plug("short", cable("player.out", "amp.in2")) is none
  expect wiring.plug("new", cable("console.out", "amp.in1")) is none
}

test "an input and an output may share a name" {
  var wiring = theater()
  expect wiring.add_device("extender", receiver("hdmi", "hdmi"))
  expect wiring.plug("near", cable("console.out", "extender.hdmi")) is none
  expect wiring.plug("far", cable("extender.hdmi", "tv.in2")) is none
}
