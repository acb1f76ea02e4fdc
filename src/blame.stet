// Chooses the cables and devices to blame for a signal that wouldn't arrive even by itself.
import ./activity { AtDevice, ConversionAtDevice, Fault, FormatAtDevice, InputAtZone, Link, Signal }
import ./search { Budget, Network, OutOfSteps }
import ./wiring { Conversion, Device, Name, Wiring }

// If the steps run out, these are just the faults that take no search to find.
pub fn faults_of(network: Network, signal: Signal, edit budget: Budget) -> List<Fault> {
  at_ends = faults_at_ends(network.wiring, signal)
  if at_ends.any(fault => fault is :no_such_device(_)) { return at_ends }
  if network.gap(signal) is some(gap) { return at_ends + [:no_cable(gap)] }
  on_the_way = faults_on_the_way(network, signal, edit budget) catch OutOfSteps(_) {
    return at_ends
  }

  at_ends + on_the_way
}

// The faults of a signal's source and destination, which no choice of route can avoid.
fn faults_at_ends(wiring: Wiring, signal: Signal) -> List<Fault> {
  var faults = List<Fault>()
  if not wiring.devices.has(signal.from) {
    faults.push(:no_such_device(AtDevice { device: signal.from }))
  } else if not wiring.devices[signal.from].sends.has(signal.format) {
    faults.push(:not_sent(FormatAtDevice { device: signal.from, format: signal.format }))
  }

  if not wiring.devices.has(signal.to) {
    faults.push(:no_such_device(AtDevice { device: signal.to }))
  } else if not wiring.devices[signal.to].accepts.has(signal.needed()) {
    faults.push(:not_accepted(FormatAtDevice { device: signal.to, format: signal.needed() }))
  }

  faults
}

// The faults of the route that's blamed. Every attempt to find that route is made here, in order.
fn faults_on_the_way(network: Network, signal: Signal, edit budget: Budget) -> List<Fault> {
  wiring = network.wiring

  // 1. If some route has no faults, nothing is blamed.
  if network.sound_route(signal, Map(), edit budget) is not none { return [] }

  // 2. The route that comes closest to working is blamed, if it lacks no conversion.
  nearest = nearest_route(network, signal, edit budget) else panic("there's no gap")
  faults = faults_along(wiring, signal, nearest)
  if not faults.any(fault => fault is :not_converted(_)) { return faults }

  // 3. Two missing conversions could get round any number of bad cables, so it may blame devices
  // that would work. Try its cables again with just the conversions that there are. That fails if
  // none gives the format that's needed, or if a converter has lost the other half of its pair.
  if best_along(network, signal, nearest, :no_new_conversions, edit budget) is some(plainer) {
    return faults_along(wiring, signal, plainer)
  }

  // 4. So a conversion is missing, and the nearest route stands unless it blames a mere relay.
  if not asks_a_relay_to_restore(wiring, signal, nearest) { return faults }

  // 5. Then what lost the format is asked to keep it, however many faults that takes. Only an
  // extender is still asked to restore one.
  keeping = best_along(network, signal, nearest, :fewest_doubts, edit budget)
    else panic("the nearest route is such a way")
  faults_along(wiring, signal, keeping)
}

// The route that comes closest to working. It's none if there's a gap.
pub fn nearest_route(network: Network, signal: Signal, edit budget: Budget) -> List<Link>? {
  network.cheapest_route(signal, :any_fault, edit budget, (_, _) => true)
}

// The best way along a route's cables, in any formats that `leeway` allows.
fn best_along(
  network: Network,
  signal: Signal,
  route: [Link],
  leeway: Leeway,
  edit budget: Budget,
) -> List<Link>? {
  inputs = Set.of(route.map(link => network.wiring.cables[link.cable].to))
  network.cheapest_route(signal, leeway, edit budget, (cable, _) => inputs.has(cable.to))
}

// The cables and devices along a route that can't do what it asks of them, in order.
pub fn faults_along(wiring: Wiring, signal: Signal, route: [Link]) -> List<Fault> {
  var faults = List<Fault>()
  for index, link in route {
    cable = wiring.cables[link.cable]
    name = cable.from.device
    device = wiring.devices[name]
    if index > 0 and device.zone_of(cable.from.port) is some(zone) {
      input = wiring.cables[route[index - 1].cable].to.port
      if not device.can_select(zone, input) {
        faults.push(:not_selectable(InputAtZone { device: name, zone, input }))
      }
    }

    had = signal.format_before(route, index)
    if had != link.format {
      if not device.converts.has(Conversion { from: had, to: link.format }) {
        faults.push(:not_converted(ConversionAtDevice { device: name, from: had, to: link.format }))
      }
    } else if index > 0 and not device.passes.has(had) {
      faults.push(:not_passed(FormatAtDevice { device: name, format: had }))
    }

    if not cable.carries.has(link.format) { faults.push(:not_carried(link)) }
  }

  faults
}

// Whether the route has a device that converts nothing turn the signal back into a format that it
// had, and that the device would have passed.
fn asks_a_relay_to_restore(wiring: Wiring, signal: Signal, route: [Link]) -> Bool {
  var had = Set.of([signal.format])
  for index, link in route {
    is_restored = not had.add(link.format) and signal.format_before(route, index) != link.format
    device = wiring.devices[wiring.cables[link.cable].from.device]
    if is_restored and device.converts.is_empty() and device.passes.has(link.format) { return true }
  }

  false
}

// ## What each attempt lets the search do

// The faults that a route may have. The last allows any, but ranks routes by their `Doubts` first.
pub type Leeway = no_faults | any_fault | no_new_conversions | fewest_doubts

pub fn Leeway.may_lack_conversions(self) -> Bool { self is :any_fault | :fewest_doubts }

// Whether a route may ask a device to pass along a format that it doesn't. To ask that of a device
// that converts the format, or makes it, is to take away a conversion that the plan was built on.
pub fn Leeway.may_ask_to_pass(self, device: Device, format: Name) -> Bool {
  match self {
    :no_faults => false
    :no_new_conversions => not device.converts.any(it => it.from == format or it.to == format)
    :any_fault | :fewest_doubts => true
  }
}

// The faults that are likeliest to name a device that would work, from the most doubtful.
pub data Doubts is Ordered {
  new_converters: u32 = 0,   // A device that isn't an extender lacks a conversion.
  bypasses: u32 = 0,         // An extender doesn't pass a format that it wasn't made to take.
  wrong_extenders: u32 = 0,  // An extender lacks a conversion.
}

pub fn Doubts.note_missing_pass(edit self, device: Device, format: Name) {
  if is_extender(device) and not device.converts.any(it => it.from == format) { @bypasses += 1 }
}

pub fn Doubts.note_missing_conversion(edit self, device: Device) {
  if is_extender(device) { @wrong_extenders += 1 } else { @new_converters += 1 }
}

// Whether the device is only there to convert: it passes nothing that its conversions are about.
fn is_extender(device: Device) -> Bool {
  if device.converts.is_empty() { return device.passes.is_empty() }
  not device.converts.any(it => device.passes.has(it.from) or device.passes.has(it.to))
}
