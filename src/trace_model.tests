// Compares the tracer with a slow model on small, tangled plans. The model tries every setting of
// every selection, and lets the formats flow forward from the source.
import codec
import json
import random
import sha256
import ./activity {
  Activity, Clash, ConversionAtDevice, Fault, FormatAtDevice, InputAtZone, Link, Signal,
}
import ./blame
import ./bottleneck
import ./random_edits { any_of }
import ./samples { trace_in }
import ./search { Budget, Network }
import ./trace
import ./wiring { Cable, Conversion, Device, End, Formats, Name, Selection, Wiring }
import ./working { Setup }

const device_names: List<Name> = ["a", "b", "c", "d", "e"]
const port_names: List<Name> = ["1", "2", "3"]
const format_names: List<Name> = ["red", "green", "blue"]

fn some_formats(edit rng: random.Rng, percent: Int) -> Formats {
  Set.of(format_names.filter(_ => rng.below(100) < percent))
}

// `percent` is about the chance that a cable carries a format, or that a device passes it.
fn wiring_with_no_zones(edit rng: random.Rng, percent: Int) -> Wiring {
  var wiring = Wiring.empty()
  ports = Map.of(port_names, name => (copy name, Name("plug")))
  for name in device_names {
    (from, to) = (any_of(edit rng, format_names), any_of(edit rng, format_names))
    device = Device {
      inputs: ports,
      outputs: ports,
      sends: some_formats(edit rng, 95),
      accepts: some_formats(edit rng, 95),
      passes: some_formats(edit rng, percent + 5),
      converts: if from == to { Set() } else { Set.of([Conversion { from, to }]) },
    }

    expect wiring.add_device(name, device)
  }

  for number in 0..30 {
    from = End { device: any_of(edit rng, device_names), port: any_of(edit rng, port_names) }
    to = End { device: any_of(edit rng, device_names), port: any_of(edit rng, port_names) }
    if from.device == to.device { continue }
    _ = wiring.plug("{number}", Cable { from, to, carries: some_formats(edit rng, percent) })
  }

  wiring
}

// It has up to `max_zones` zones, often on the same device. Each triples the settings to try.
fn random_wiring(edit rng: random.Rng, percent: Int = 65, max_zones: Int = 2) -> Wiring {
  var wiring = wiring_with_no_zones(edit rng, percent), name = any_of(edit rng, device_names)
  for number in 0..rng.below(max_zones + 1) {
    if rng.below(2) == 0 { name = any_of(edit rng, device_names) }
    device = wiring.devices[name]
    var free =
      port_names.filter(port => selection_of(wiring, End { device: name, port }).zone is none)
    if free.is_empty() { continue }
    rng.shuffle(edit free)
    inputs: Str? = ["1", "2 3", "3 1"].get(rng.below(5))
    added = samples.zone(free.first_items(1 + rng.below(2)).join(" "), inputs)
    zones = device.zones().map((it, zone) => (it, zone)) + [(Name("{number}"), added)]
    expect wiring.replace_device(name, samples.zoned(device, zones)).is_empty()
  }

  wiring
}

fn random_signal(edit rng: random.Rng) -> Signal {
  Signal {
    from: any_of(edit rng, ["a", "a", "b"]),
    to: any_of(edit rng, ["c", "d", "e"]),
    format: any_of(edit rng, format_names),
    arrives_as: if rng.below(4) == 0 { any_of(edit rng, format_names) } else { none },
  }
}

// The input that each selection is on.
type Setting = Map<Selection, Name>

fn selections_of(wiring: Wiring, device: Name) -> List<Selection> {
  [Selection { device }]
    + wiring.devices[device].zones().map((zone, _) => Selection { device, zone })
}

fn selection_of(wiring: Wiring, output: End) -> Selection {
  zones = wiring.devices[output.device].zones().filter((_, zone) => zone.outputs.has(output.port))
  Selection { device: output.device, zone: zones.keys().first() }
}

fn is_barred(wiring: Wiring, selection: Selection, input: Name) -> Bool {
  selection.zone is some(zone)
    and wiring.devices[selection.device].zones()[zone].inputs is some(ports)
    and not ports.has(input)
}

fn flows(wiring: Wiring, signal: Signal, inputs: Setting) -> Bool {
  var present = Set<(End, Name)>()  // each input, with each format that has reached it
  loop {
    known = present.size
    for _, cable in wiring.cables {
      at = cable.from.device
      if at == signal.to or cable.to.device == signal.from { continue }
      (device, selection) = (wiring.devices[at], selection_of(wiring, cable.from))
      for had in format_names {
        is_there = if at == signal.from {
          had == signal.format
        } else {
          inputs.get(selection) is some(port)
            and present.has((End { device: at, port }, had))
            and not is_barred(wiring, selection, port)
        }

        if not is_there { continue }
        for format in cable.carries {
          is_plain = had == format and (at == signal.from or device.passes.has(had))
          is_converted = device.converts.any(it => it.from == had and it.to == format)
          if is_plain or is_converted { present.add((cable.to, format)) }
        }
      }
    }

    if present.size == known { break }
  }

  needed = signal.arrives_as else signal.format
  wiring.devices[signal.from].sends.has(signal.format)
    and wiring.devices[signal.to].accepts.has(needed)
    and inputs.get(Selection { device: signal.to }) is some(shown)
    and present.has((End { device: signal.to, port: shown }, needed))
}

fn all_selections(wiring: Wiring) -> List<Selection> {
  device_names.flat_map(device => selections_of(wiring, device))
}

fn every_setting(wiring: Wiring, choices: [Name] = port_names) -> List<Setting> {
  var settings: List<Setting> = [Map()]
  for selection in all_selections(wiring) {
    settings = settings.flat_map(setting => choices.map(port => {
      var longer = copy setting
      longer[selection] = port
      longer
    }))
  }

  settings
}

fn setting_in(setup: Setup) -> Setting {
  var setting = Map.of_pairs(setup.inputs.map((device, port) => (Selection { device }, port)))
  for device, zones in setup.zones {
    for zone, port in zones { setting[Selection { device, zone }] = port }
  }

  setting
}

// The selections that these routes use, and the inputs that they need them on.
fn setting_for(wiring: Wiring, routes: [List<Link>]) -> Setting {
  var setting = Setting()
  for route in routes {
    cables = route.map(link => wiring.cables[link.cable])
    for index in 1..cables.size {
      setting[selection_of(wiring, cables[index].from)] = cables[index - 1].to.port
    }

    if cables.last() is some(last) { setting[Selection { device: last.to.device }] = last.to.port }
  }

  setting
}

// A clash also depends on the activity, so `check_clash` tests the rest of that.
fn is_true(wiring: Wiring, fault: Fault) -> Bool {
  match fault {
    :no_such_device(it) => not wiring.devices.has(it.device)
    :not_sent(it) => not wiring.devices[it.device].sends.has(it.format)
    :not_selectable(it) =>
      is_barred(wiring, Selection { device: it.device, zone: it.zone }, it.input)
    :not_passed(it) => not wiring.devices[it.device].passes.has(it.format)
    :not_accepted(it) => not wiring.devices[it.device].accepts.has(it.format)
    :not_converted(it) =>
      not wiring.devices[it.device].converts.any(c => c.from == it.from and c.to == it.to)
    :not_carried(it) => not wiring.cables[it.cable].carries.has(it.format)
    :no_cable(gap) => not wiring.cables.any(
      (_, it) => gap.from.has(it.from.device) and not gap.from.has(it.to.device)
    ) and not gap.from.any(device => gap.to.has(device))
    :needs_two_inputs(it) => it.inputs.0 != it.inputs.1
  }
}

// Counts the cables from the source, by walking back through the selected inputs.
fn length_under(wiring: Wiring, signal: Signal, inputs: Setting) -> Int {
  var at = Selection { device: signal.to }, length = 0
  while at.device != signal.from {
    selected = End { device: at.device, port: inputs[at] }
    cable = wiring.cables.values().first_where(it => it.to == selected) else panic("it flows")
    at = selection_of(wiring, cable.from)
    length += 1
  }

  length
}

// No setting that leaves the other signals' routes alone gives a signal a shorter one.
fn check_shortest(wiring: Wiring, wanted: Activity, setup: Setup, settings: [Setting]) {
  for index, signal in wanted.signals {
    taken = setting_for(wiring, setup.routes[..index] + setup.routes[index + 1..])
    for inputs in settings {
      if taken.all((selection, port) => inputs[selection] == port)
          and flows(wiring, signal, inputs) {
        expect setup.routes[index].size <= length_under(wiring, signal, inputs)
      }
    }
  }
}

fn check_against_model(wiring: Wiring, wanted: Activity, settings: [Setting]) {
  match trace_in(wiring, wanted) {
    :working(setup) => {
      expect wanted.signals.all(signal => flows(wiring, signal, setting_in(setup)))
      expect setting_in(setup) == setting_for(wiring, setup.routes)
      check_shortest(wiring, wanted, setup, settings)
    }
    :blocked(blocked) => {
      expect not settings.any(inputs => wanted.signals.all(signal => flows(wiring, signal, inputs)))
      expect not blocked.faults.is_empty() and blocked.faults.all(fault => is_true(wiring, fault))
      for fault in blocked.faults {
        :needs_two_inputs(clash) = fault else continue
        check_clash(wiring, wanted, clash)
        check_culprit(wiring, wanted, clash)
      }
    }
    :too_complex => panic("a plan this small is never too complex")
  }
}

test "an activity works exactly when some setting of the inputs delivers all of its signals" (
  seed: u64,
) {
  var rng = random.new(seed)
  wiring = random_wiring(edit rng)
  settings = every_setting(wiring)

  // Only about one activity in fifty has a clash of inputs, so each plan is given several.
  for _ in 0..10 {
    signals = List.filled_by(1 + rng.below(3), _ => random_signal(edit rng))
    check_against_model(wiring, Activity { signals }, settings)
  }
}

// ## The route that's blamed

// A selection, and the format that has reached it. A source's own signal starts at its main one.
type Spot = (Selection, Name)

fn start_of(signal: Signal) -> Spot { (Selection { device: signal.from }, signal.format) }

fn goal_of(signal: Signal) -> Spot {
  (Selection { device: signal.to }, signal.arrives_as else signal.format)
}

// One way down one cable, and what's wrong with it.
data Hop { from: Spot, to: Spot, input: End, faults: List<Fault> }

// Every hop that the signal could be asked to make, in any format.
fn hops_of(wiring: Wiring, signal: Signal) -> List<Hop> {
  var hops = List<Hop>()
  for name, cable in wiring.cables {
    at = cable.from.device
    if at == signal.to or cable.to.device == signal.from { continue }
    start = if at == signal.from {
      Selection { device: at }
    } else {
      selection_of(wiring, cable.from)
    }

    for had in format_names {
      for format in format_names {
        at_device: Fault = if had == format {
          :not_passed(FormatAtDevice { device: at, format })
        } else {
          :not_converted(ConversionAtDevice { device: at, from: had, to: format })
        }

        var suspects: List<Fault> = [:not_carried(Link { cable: name, format })]
        if at != signal.from or had != format { suspects.push(at_device) }
        for end in selections_of(wiring, cable.to.device) {
          var faults = suspects.filter(fault => is_true(wiring, fault))
          if end.zone is some(zone) and is_barred(wiring, end, cable.to.port) {
            faults.push(:not_selectable(InputAtZone {
              device: end.device,
              zone,
              input: cable.to.port,
            }))
          }

          hops.push(Hop { from: (start, had), to: (end, format), input: cable.to, faults })
        }
      }
    }
  }

  hops
}

// The faults, missing conversions, links and changes of format of the best route that these hops
// make.
fn best_score(hops: [Hop], from: Spot, to: Spot) -> (Int, Int, Int, Int)? {
  var scores = Map<Spot, (Int, Int, Int, Int)>(), has_improved = true
  scores[from] = (0, 0, 0, 0)
  while has_improved {
    has_improved = false
    for hop in hops {
      (faults, missing, links, changes) = scores.get(hop.from) else continue
      conversions = hop.faults.count(fault => fault is :not_converted(_))
      change = if hop.from.1 == hop.to.1 { 0 } else { 1 }
      score = (faults + hop.faults.size, missing + conversions, links + 1, changes + change)
      if scores.get(hop.to) is some(known) and known <= score { continue }
      scores[hop.to] = score
      has_improved = true
    }
  }

  scores.get(to)
}

// What's reported of these signals, apart from any clash of inputs.
fn faults_in(wiring: Wiring, signals: [Signal], steps: Int = 20_000) -> List<Fault> {
  found = trace.trace_activity(Network(wiring), Activity { signals: copy signals }, steps)
  :blocked(blocked) = found else return []
  blocked.faults.filter(fault => fault is not :needs_two_inputs(_))
}

fn check_blame(wiring: Wiring, signal: Signal) {
  at_ends = [
    Fault.not_sent(FormatAtDevice { device: signal.from, format: signal.format }),
    :not_accepted(FormatAtDevice {
      device: signal.to,
      format: signal.arrives_as else signal.format,
    }),
  ].filter(fault => is_true(wiring, fault))
  faults = faults_in(wiring, [signal])
  expect faults.first_items(at_ends.size) == at_ends

  (on_the_way, hops) = (faults[at_ends.size..], hops_of(wiring, signal))
  best = best_score(hops, start_of(signal), goal_of(signal)) else {
    expect on_the_way is [:no_cable(gap)]
      and gap.from.has(signal.from)
      and gap.to.has(signal.to)
      and is_true(wiring, on_the_way[0])
    return
  }

  // Several routes may tie, so this asks which the search took, and checks that it's one of them.
  var budget = Budget { steps: 20_000 }
  nearest = blame.nearest_route(Network(wiring), signal, edit budget) else panic("there's no gap")
  inputs = nearest.map(link => wiring.cables[link.cable].to)
  along = hops.filter(hop => inputs.has(hop.input))
  expect best_score(along, start_of(signal), goal_of(signal)) == best

  plain = along.filter(hop => not hop.faults.any(fault => changes_a_conversion(wiring, fault)))
  if best.1 > 0 and best_score(plain, start_of(signal), goal_of(signal)) is not none {
    check_is_best(plain, signal, on_the_way)
  } else if blames_a_relay_on(wiring, signal, nearest) {
    // Then the faults are those of some other way along its cables, however many that has.
    blamed = along.filter(hop => hop.faults.all(fault => on_the_way.has(fault)))
    check_is_best(blamed, signal, on_the_way)
  } else {
    check_is_best(along, signal, on_the_way)
  }
}

// Whether mending the fault would add a conversion, or have a converter skip one.
fn changes_a_conversion(wiring: Wiring, fault: Fault) -> Bool {
  :not_passed(it) = fault else return fault is :not_converted(_)
  wiring.devices[it.device].converts.any(c => [c.from, c.to].has(it.format))
}

// These hops make a route as good as their best that has these faults, and no others.
fn check_is_best(hops: [Hop], signal: Signal, faults: [Fault]) {
  best = best_score(hops, start_of(signal), goal_of(signal)) else panic("they make a route")
  blamed = hops.filter(hop => hop.faults.all(fault => faults.has(fault)))
  expect faults.size == best.0 and best_score(blamed, start_of(signal), goal_of(signal)) == best
}

test "each blocked signal is blamed on the route that comes closest to working" (seed: u64) {
  var rng = random.new(seed)
  for percent in [15, 30, 45, 60] {
    var wiring = random_wiring(edit rng, percent, max_zones: 12)

    // With fewer cables to choose from, routes are longer, and some have gaps.
    for name in wiring.cables.keys() {
      if rng.below(3) == 0 { wiring.unplug(name) }
    }

    signals = List.filled_by(4, _ => random_signal(edit rng))
    for signal in signals { check_blame(wiring, signal) }

    var each_once = List<Fault>()
    for fault in signals.flat_map(it => faults_in(wiring, [it])) { each_once.push_unique(fault) }
    expect faults_in(wiring, signals) == each_once
  }
}

// Whether it blames a device that converts nothing for not making one of these formats, which it
// passes.
fn blames_a_relay(wiring: Wiring, fault: Fault, had: [Name]) -> Bool {
  :not_converted(it) = fault else return false
  device = wiring.devices[it.device]
  device.converts.is_empty() and device.passes.has(it.to) and had.has(it.to)
}

fn blames_a_relay_on(wiring: Wiring, signal: Signal, route: [Link]) -> Bool {
  had = [copy signal.format] + route.map(link => copy link.format)
  any index, link in route {
    link.format != had[index]
      and blames_a_relay(
        wiring,
        :not_converted(ConversionAtDevice {
          device: wiring.cables[link.cable].from.device,
          from: had[index],
          to: link.format,
        }),
        had[..index],
      )
  }
}

// Few cables, which carry little, and many devices that pass much and convert nothing.
fn wiring_with_relays(edit rng: random.Rng) -> Wiring {
  var wiring = random_wiring(edit rng, 35, max_zones: 4)
  for name in wiring.cables.keys() {
    if rng.below(3) == 0 { wiring.unplug(name) }
  }

  for name in device_names.filter(_ => rng.below(2) == 0) {
    relay = Device { ..wiring.devices[name], passes: some_formats(edit rng, 80), converts: Set() }
    expect wiring.replace_device(name, relay).is_empty()
  }

  wiring
}

test "no device that just passes a signal's format is blamed for not restoring it" (seed: u64) {
  var rng = random.new(seed)
  for _ in 0..10 {
    wiring = wiring_with_relays(edit rng)
    for signal in List.filled_by(10, _ => random_signal(edit rng)) {
      expect not faults_in(wiring, [signal]).any(it => blames_a_relay(wiring, it, [signal.format]))
      check_blame(wiring, signal)
    }
  }
}

fn conversions_on(signal: Signal, route: [Link]) -> Int {
  var formats = [copy signal.format] + route.map(link => copy link.format)
  formats.dedup()
  formats.size - 1
}

test "a working signal is converted no more often than its shortest routes need" (seed: u64) {
  var rng = random.new(seed)
  wiring = random_wiring(edit rng, 80, max_zones: 12)
  for signal in List.filled_by(10, _ => random_signal(edit rng)) {
    found = trace_in(wiring, Activity { signals: [signal] })
    :working(setup) = found else continue
    expect best_score(hops_of(wiring, signal), start_of(signal), goal_of(signal))
      == (0, 0, setup.routes[0].size, conversions_on(signal, setup.routes[0]))
  }
}

// Whether the fault is with a signal's own devices, or is a gap between them.
fn needs_no_route(fault: Fault) -> Bool {
  fault is :no_such_device(_) | :not_sent(_) | :not_accepted(_) | :no_cable(_)
}

test "running out of steps only hides the faults that take a search to find" (seed: u64) {
  var rng = random.new(seed), wiring = random_wiring(edit rng, 45, max_zones: 12)
  for name in wiring.cables.keys() {
    if rng.below(3) == 0 { wiring.unplug(name) }
  }

  if rng.below(2) == 0 { _ = wiring.remove_device(any_of(edit rng, device_names)) }
  signals = List.filled_by(4, _ => random_signal(edit rng))
  all = faults_in(wiring, signals)
  for steps in 0..300 by 10 {
    found = faults_in(wiring, signals, steps)
    expect found.all(fault => all.has(fault))
    expect found.filter(needs_no_route) == all.filter(needs_no_route)
  }
}

// ## Clashes of inputs

// A selection that's set to this takes all the inputs that it can at once.
const all_inputs: Name = "all"

fn open_hops(hops: [Hop], inputs: Setting) -> List<Hop> {
  hops.filter(hop => {
    selected = inputs[hop.to.0]
    hop.faults.is_empty() and (selected == all_inputs or selected == hop.input.port)
  })
}

fn leads(hops: [Hop], from: Spot, to: Spot) -> Bool { best_score(hops, from, to) is not none }

fn all_arrive(signals: [(Signal, List<Hop>)], inputs: Setting) -> Bool {
  signals.all(((signal, hops)) => leads(open_hops(hops, inputs), start_of(signal), goal_of(signal)))
}

fn any_arrives_by(
  signals: [(Signal, List<Hop>)],
  inputs: Setting,
  selection: Selection,
  port: Name,
) -> Bool {
  signals.any(((signal, hops)) => {
    open = open_hops(hops, inputs)
    open.any(hop => {
      hop.to.0 == selection
        and hop.input.port == port
        and leads(open, start_of(signal), hop.from)
        and leads(open, hop.to, goal_of(signal))
    })
  })
}

// There's a way to set the other selections that leaves just this one in the way: the signals
// arrive if it takes all of its inputs, and not if it takes any one. Both named inputs are on their
// routes.
fn check_clash(wiring: Wiring, wanted: Activity, clash: Clash) {
  signals = wanted.signals.map(signal => (copy signal, hops_of(wiring, signal)))
  named = Selection { device: clash.device, zone: clash.zone }
  expect every_setting(wiring, [all_inputs] + port_names).any(inputs => {
    inputs[named] == all_inputs
      and all_arrive(signals, inputs)
      and [clash.inputs.0, clash.inputs.1].all(port => any_arrives_by(signals, inputs, named, port))
      and port_names.all(port => {
        var narrowed = copy inputs
        narrowed[named] = port
        not all_arrive(signals, narrowed)
      })
  })
}

// If one selection alone prevents the activity, the blame doesn't go to another. But a zone with a
// cable to spare beside its own, between two matrices, may be passed over.
fn check_culprit(wiring: Wiring, wanted: Activity, clash: Clash) {
  signals = wanted.signals.map(signal => (copy signal, hops_of(wiring, signal)))
  settings = every_setting(wiring)
  culprits = all_selections(wiring).filter(selection => settings.any(inputs => {
    var widened = copy inputs
    widened[selection] = all_inputs
    all_arrive(signals, widened)
  }))

  expect culprits.is_empty()
    or culprits.has(Selection { device: clash.device, zone: clash.zone })
    or culprits.any(it => it.device != clash.device and feeds_a_trunk(wiring, it))
}

fn feeds_a_trunk(wiring: Wiring, selection: Selection) -> Bool {
  trunks = wiring.cables.values().filter(cable => {
    cable.from.device == selection.device
      and [cable.from, cable.to].all(end => not wiring.devices[end.device].zones().is_empty())
  })

  trunks.any(own => trunks.any(other => {
    selection_of(wiring, own.from) == selection
      and selection_of(wiring, other.from) != selection
      and (own.to.device, own.carries) == (other.to.device, other.carries)
  }))
}

test "signals that each work alone either agree on short routes, or have a real clash" (seed: u64) {
  var rng = random.new(seed)
  wiring = random_wiring(edit rng)
  settings = every_setting(wiring)
  sound = List
    .filled_by(20, _ => random_signal(edit rng))
    .filter(signal => faults_in(wiring, [signal]).is_empty())
  for signals in sound.chunks(4) {
    check_against_model(wiring, Activity { signals: copy signals }, settings)
  }
}

// Three cables join each device to the next, and each device has many conversions, so routes that
// are equally short often differ in how much they convert.
fn row_of_converters(edit rng: random.Rng) -> Wiring {
  var wiring = random_wiring(edit rng, max_zones: 1)
  for name in wiring.cables.keys() { wiring.unplug(name) }
  for index, name in device_names {
    var device = copy wiring.devices[name]
    for _ in 0..4 {
      (from, to) = (any_of(edit rng, format_names), any_of(edit rng, format_names))
      if from != to { device.converts.add(Conversion { from, to }) }
    }

    expect wiring.replace_device(name, device).is_empty()
    next = device_names.get(index + 1) else break
    for port in port_names {
      (from, to) = (End { device: name, port }, End { device: next, port })
      expect wiring.plug("{name}{port}", Cable { from, to, carries: some_formats(edit rng, 60) })
        is none
    }
  }

  wiring
}

// The links and conversions that the signals take in all under a setting, if they arrive.
fn totals_under(signals: [(Signal, List<Hop>)], inputs: Setting) -> (Int, Int)? {
  var links = 0, conversions = 0
  for (signal, hops) in signals {
    score = try best_score(open_hops(hops, inputs), start_of(signal), goal_of(signal))
    links += score.2
    conversions += score.3
  }

  (links, conversions)
}

test "working settings have the fewest links in all, and then the fewest conversions" (seed: u64) {
  var rng = random.new(seed)
  wiring = if rng.below(3) == 0 {
    random_wiring(edit rng, max_zones: 1)
  } else {
    row_of_converters(edit rng)
  }

  settings = every_setting(wiring)
  for _ in 0..3 {
    signals = List.filled_by(2 + rng.below(2), _ => random_signal(edit rng))
    :working(setup) = trace_in(wiring, Activity { signals }) else continue
    var conversions = 0
    for index, route in setup.routes { conversions += conversions_on(signals[index], route) }
    sound = signals.map(it => (copy it, hops_of(wiring, it).filter(hop => hop.faults.is_empty())))
    expect settings.filter_map(inputs => totals_under(sound, inputs)).min()
      == (setup.routes.sum(route => route.size), conversions)
  }
}

test "counting only finds a clash if no setting delivers all the signals" (seed: u64) {
  var rng = random.new(seed), budget = Budget { steps: 1_000_000 }
  var wiring = random_wiring(edit rng, 80)
  for name in wiring.cables.keys() {
    if rng.below(5) == 0 { wiring.unplug(name) }
  }

  (network, settings) = (Network(wiring), every_setting(wiring))
  sound = List
    .filled_by(20, _ => random_signal(edit rng))
    .filter(signal => faults_in(wiring, [signal]).is_empty())
  for signals in sound.chunks(4) {
    routes = signals.filter_map(signal => network.sound_route(signal, Map(), edit budget))
    if bottleneck.counted_clash(network, signals, routes, edit budget) is not none {
      expect not settings.any(inputs => signals.all(signal => flows(wiring, signal, inputs)))
    }
  }
}

// ## Plans with no zones

// The models allow any of the routes that tie, and don't count steps. This pins both, by a hash of
// what the last build without zones answered.
test "plans with no zones are traced exactly as they were before there were any" {
  var rng = random.new(1), answers = ""
  for number in 0..200 {
    wiring = wiring_with_no_zones(edit rng, 20 + number % 5 * 15)
    signals = List.filled_by(24, _ => random_signal(edit rng))
    sound = signals.filter(signal => faults_in(wiring, [signal]).is_empty())
    for chunk in signals[..6].chunks(2).list() + sound.chunks(4).list() {
      for steps in [20_000, rng.below(100), rng.below(1000)] {
        found = trace.trace_activity(Network(wiring), Activity { signals: copy chunk }, steps)
        answers.add(json.encode(found))
      }
    }
  }

  for kind in ["working", "not_converted", "needs_two_inputs", "too_complex"] {
    expect answers.count(kind) > 100
  }

  expect codec.hex(sha256.sha256(answers))
    == "cffd04eea1c6f1f3cace03c20799aa4dd0d48d9b43d446897c9497c5dc98a46b"
}
