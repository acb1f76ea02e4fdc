import ./samples {
  cable, disc_and_box, matrix, movie, ports, receiver, theater, three_rooms, trace_in, zone, zoned,
}

test "settings that don't work are rejected" {
  :working(good) = trace_in(theater()) else panic("the sample works")
  var bad = copy good, wiring = theater()
  match each(0..8) {
    0 => bad.inputs["amp"] = "in2"
    1 => bad.routes[0].truncate(1)
    2 => bad.routes[0].reverse()
    3 => bad.routes.truncate(1)
    4 => bad.routes[1][0].format = "vista"
    5 => expect wiring.plug("long", cable("amp.out", "tv.in1", "surround")) is none
    6 => _ = wiring.replace_device("amp", Device { ..receiver("in1"), passes: Set() })
    else => _ = wiring.replace_device("tv", Device { inputs: ports("in1") })
  }

  expect works(theater(), movie().signals, good) and not works(wiring, movie().signals, bad)
}

test "settings of zones that don't work are rejected" {
  wanted = disc_and_box("den", "bed")
  :working(good) = trace_in(three_rooms(), wanted) else panic("the sample works")
  var bad = copy good, wiring = three_rooms()
  match each(0..5) {
    0 => bad.zones["mx"]["B"] = "i1"
    1 => bad.zones["mx"]["C"] = "i1"
    2 => bad.inputs["mx"] = bad.zones["mx"].swap_remove("B") else panic("it's used")
    3 => _ = wiring.replace_device("mx", zoned(matrix(), [("A", zone("o1")), ("B", zone("o3"))]))
    else =>
      _ = wiring.replace_device("mx", zoned(matrix(), [("A", zone("o1")), ("B", zone("o2", "i1"))]))
  }

  expect works(three_rooms(), wanted.signals, good) and not works(wiring, wanted.signals, bad)
}
