// Compares the tracer with a slow model on small, tangled plans. The model tries every setting of
// every device, and lets the formats flow forward from the source.
import random
import ./activity { Activity, Fault, Signal }
import ./search { Network }
import ./trace { Setup }
import ./wiring { Cable, Conversion, Device, End, Formats, Name, Wiring }

const device_names: List<Name> = ["a", "b", "c", "d", "e"]
const port_names: List<Name> = ["1", "2", "3"]
const format_names: List<Name> = ["red", "green", "blue"]

fn any_of(edit rng: random.Rng, names: [Name]) -> Name { names[rng.below(names.size)] }

fn some_formats(edit rng: random.Rng, percent: Int) -> Formats {
  Set.of(format_names.filter(_ => rng.below(100) < percent))
}

fn random_wiring(edit rng: random.Rng) -> Wiring {
  var wiring = Wiring.empty()
  ports = Map.of(port_names, name => (copy name, Name("plug")))
  for name in device_names {
    (from, to) = (any_of(edit rng, format_names), any_of(edit rng, format_names))
    device = Device {
      inputs: ports,
      outputs: ports,
      sends: some_formats(edit rng, 95),
      accepts: some_formats(edit rng, 95),
      passes: some_formats(edit rng, 70),
      converts: if from == to { Set() } else { Set.of([Conversion { from, to }]) },
    }

    expect wiring.add_device(name, device)
  }

  for number in 0..30 {
    from = End { device: any_of(edit rng, device_names), port: any_of(edit rng, port_names) }
    to = End { device: any_of(edit rng, device_names), port: any_of(edit rng, port_names) }
    if from.device == to.device { continue }
    _ = wiring.plug("{number}", Cable { from, to, carries: some_formats(edit rng, 65) })
  }

  wiring
}

fn random_signal(edit rng: random.Rng) -> Signal {
  Signal {
    from: any_of(edit rng, ["a", "a", "b"]),
    to: any_of(edit rng, ["c", "d", "e"]),
    format: any_of(edit rng, format_names),
    arrives_as: if rng.below(4) == 0 { any_of(edit rng, format_names) } else { none },
  }
}

fn flows(wiring: Wiring, signal: Signal, inputs: Map<Name, Name>) -> Bool {
  var present = Set.of([(copy signal.from, copy signal.format)])
  loop {
    known = present.size
    for _, cable in wiring.cables {
      if inputs.get(cable.to.device) != cable.to.port or cable.to.device == signal.from { continue }
      device = wiring.devices[cable.from.device]
      for (at, had) in present.keys() {
        for format in cable.carries {
          is_plain = had == format and (at == signal.from or device.passes.has(had))
          is_converted = device.converts.any(it => it.from == had and it.to == format)
          if at == cable.from.device and (is_plain or is_converted) {
            present.add((cable.to.device, format))
          }
        }
      }
    }

    if present.size == known { break }
  }

  needed = signal.arrives_as else signal.format
  wiring.devices[signal.from].sends.has(signal.format)
    and wiring.devices[signal.to].accepts.has(needed)
    and present.has((signal.to, needed))
}

fn every_setting() -> List<Map<Name, Name>> {
  var settings: List<Map<Name, Name>> = [Map()]
  for device in device_names {
    settings = settings.flat_map(setting => port_names.map(port => {
      var longer = copy setting
      longer[device] = port
      longer
    }))
  }

  settings
}

fn is_true(wiring: Wiring, fault: Fault) -> Bool {
  match fault {
    :no_such_device(it) => not wiring.devices.has(it.device)
    :not_sent(it) => not wiring.devices[it.device].sends.has(it.format)
    :not_passed(it) => not wiring.devices[it.device].passes.has(it.format)
    :not_accepted(it) => not wiring.devices[it.device].accepts.has(it.format)
    :not_converted(it) =>
      not wiring.devices[it.device].converts.any(c => c.from == it.from and c.to == it.to)
    :not_carried(it) => not wiring.cables[it.cable].carries.has(it.format)
    :no_cable(gap) => not wiring.cables.any(
      (_, it) => gap.from.has(it.from.device) and not gap.from.has(it.to.device)
    ) and not gap.from.any(device => gap.to.has(device))
    :needs_two_inputs(it) => it.inputs.0 != it.inputs.1
  }
}

// Counts the cables from the source, by walking back through the selected inputs.
fn length_under(wiring: Wiring, signal: Signal, inputs: Map<Name, Name>) -> Int {
  var at = copy signal.to, length = 0
  while at != signal.from {
    selected = End { device: at, port: inputs[at] }
    cable = wiring.cables.values().first_where(it => it.to == selected) else panic("it flows")
    at = cable.from.device
    length += 1
  }

  length
}

// No setting that leaves the other signals' routes alone gives a signal a shorter one.
fn check_shortest(wiring: Wiring, wanted: Activity, setup: Setup, settings: [Map<Name, Name>]) {
  for index, signal in wanted.signals {
    others = setup.routes[..index].join([]) + setup.routes[index + 1..].join([])
    taken = others.map(link => wiring.cables[link.cable].to)
    for inputs in settings {
      if taken.all(end => inputs[end.device] == end.port) and flows(wiring, signal, inputs) {
        expect setup.routes[index].size <= length_under(wiring, signal, inputs)
      }
    }
  }
}

fn check_against_model(wiring: Wiring, wanted: Activity, settings: [Map<Name, Name>]) {
  match trace.trace_activity(Network(wiring), wanted) {
    :working(setup) => {
      expect wanted.signals.all(signal => flows(wiring, signal, setup.inputs))
      check_shortest(wiring, wanted, setup, settings)
    }
    :blocked(blocked) => {
      expect not settings.any(inputs => wanted.signals.all(signal => flows(wiring, signal, inputs)))
      expect not blocked.faults.is_empty() and blocked.faults.all(fault => is_true(wiring, fault))
    }
    :too_complex => panic("a plan this small is never too complex")
  }
}

test "an activity works exactly when some setting of the inputs delivers all of its signals" (
  seed: u64,
) {
  var rng = random.new(seed)
  (wiring, settings) = (random_wiring(edit rng), every_setting())

  // Only about one activity in fifty has a clash of inputs, so each plan is given several.
  for _ in 0..10 {
    signals = List.filled_by(1 + rng.below(3), _ => random_signal(edit rng))
    check_against_model(wiring, Activity { signals }, settings)
  }
}
