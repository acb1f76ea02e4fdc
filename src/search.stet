// Finds a route for one signal. A search goes through pairs of a selection and the format that has
// reached it, since a selection may be worth reaching in one format and not in another.
import ./activity { Clash, Gap, Link, Signal }
import ./blame { Doubts, Leeway }
import ./wiring { Cable, Device, Name, Selection, Wiring }

// The work that's left for an activity, so that a tangled plan can't hold up the server.
pub type Budget { pub steps: Int }
pub data OutOfSteps {}

pub fn Budget.is_spent(self) -> Bool { @steps < 0 }

fn Budget.spend(edit self, steps: Int) {
  @steps -= steps
  if @is_spent() { fail OutOfSteps {} }
}

// The wiring, with what every search needs to know about each device.
pub type Network {
  pub readonly wiring: read Wiring,
  pub readonly leaving: Map<Name, List<Name>>,   // the names of the cables that leave it
  pub readonly entering: Map<Name, List<Name>>,  // and of those that enter it

  pub readonly feeders: Map<Name, Selection>,      // the selection that feeds each cable
  pub readonly feeds: Map<Selection, List<Name>>,  // and the cables of each that feeds any

  // The devices that cables lead to from it, and from which they lead to it, whatever they carry.
  // Both include the device itself.
  pub readonly downstream: Map<Name, Set<Name>>,
  pub readonly upstream: Map<Name, Set<Name>>,
}

pub fn Network.new(wiring: Wiring) -> Network {
  var leaving = Map<Name, List<Name>>(), entering = Map<Name, List<Name>>()
  for name, _ in wiring.devices {
    leaving[name] = []
    entering[name] = []
  }

  var feeders = Map<Name, Selection>(), feeds = Map<Selection, List<Name>>()
  for name, cable in wiring.cables {
    leaving[cable.from.device].push(name)
    entering[cable.to.device].push(name)
    zone = wiring.devices[cable.from.device].zone_of(cable.from.port)
    feeders[name] = Selection { device: cable.from.device, zone }
    feeds.get_or_insert(feeders[name], []).push(name)
  }

  downstream = reach(leaving, name => wiring.cables[name].to.device)
  upstream = reach(entering, name => wiring.cables[name].from.device)
  Network { wiring, leaving, entering, feeders, feeds, downstream, upstream }
}

// For each device, those that can be reached from it by following `cables` to their far ends.
fn reach(cables: Map<Name, List<Name>>, far_end: fn(Name) -> Name) -> Map<Name, Set<Name>> {
  neighbors = Map.of_pairs(cables.map((device, names) => (device, Set.of(names.map(far_end)))))
  var all = Map<Name, Set<Name>>()
  for start, _ in neighbors {
    var reached = Set.of([start]), done = 0
    while done < reached.size {
      reached.add_all(neighbors[reached.key_at(done)])
      done += 1
    }

    all[start] = reached
  }

  all
}

// The selection that has to be on the input where a route's link ends.
pub fn Network.selection_after(self, route: [Link], index: Int) -> Selection {
  next = route.get(index + 1)
    else return Selection { device: @wiring.cables[route[index].cable].to.device }
  @feeders[next.cable]
}

// The inputs that are left to a selection. One that isn't in `Limits` has all that it can select.
pub type Limit = only(Name) | any_but(List<Name>)
pub type Limits = Map<Selection, Limit>

fn Limit.allows(self, input: Name) -> Bool {
  match self {
    :only(port) => input == port
    :any_but(ports) => not ports.has(input)
  }
}

// Narrower limits on the selection that has this clash. Each rules the clash out, and between them
// they allow every wired input that it has left.
pub fn Network.ways_to_settle(self, clash: Clash, limits: Limits) -> List<Limit> {
  device = @wiring.devices[clash.device]
  wired = @entering[clash.device].map(name => @wiring.cables[name].to.port)

  // This order decides between settings that are equally good, and has to stay as it was before
  // there were zones.
  if device.zones().is_empty() { return wired.map(port => Limit.only(port)) }

  // A matrix has many inputs, and one zone often does as well as the next. Trying each input on
  // each zone would use up the steps, so those that had no part in the clash are tried as one.
  var tried: List<Name> = [clash.inputs.0, clash.inputs.1]
  var ways = tried.map(port => Limit.only(port))
  if limits.get(clash.selection()) is some(:any_but(earlier)) { tried += earlier }
  if wired.any(port => not tried.has(port) and device.can_select(clash.zone, port)) {
    ways.push(:any_but(tried))
  }

  ways
}

// Returns none if there are cables all the way from the signal's source to its destination.
pub fn Network.gap(self, signal: Signal) -> Gap? {
  if @downstream[signal.from].has(signal.to) { return none }
  Gap { from: @downstream[signal.from].keys(), to: @upstream[signal.to].keys() }
}

// The shortest route that has no faults. It keeps each selection within its limit.
pub fn Network.sound_route(
  self,
  signal: Signal,
  limits: Limits,
  edit budget: Budget,
) -> List<Link>? {
  @cheapest_route(signal, :no_faults, edit budget, (cable, selection) => {
    limits.get(selection) is not some(limit) or limit.allows(cable.to.port)
  })
}

// Routes are ranked by these, in order.
data Cost is Ordered {
  doubts: Doubts = Doubts {},
  faults: Int = 0,
  missing_conversions: Int = 0,
  links: Int = 0,
  conversions: Int = 0,  // including the missing ones
}

// The signal's arrival at a selection. `via` is the cable and the arrival before, except at the
// source. It shares what it can, since 50 activities together may leave a million waiting.
data Arrival { at: Frozen<Selection>, format: Name, cost: Cost, via: Via? }
data Via { cable: read Name, before: Int }

fn is_cheaper(a: Arrival, b: Arrival) -> Bool { a.cost < b.cost }

// The route that costs least, of those that `leeway` allows, by Dijkstra's algorithm. It keeps to
// the devices and zones that lead to the destination, or the rest of the house would use up its
// steps.
pub fn Network.cheapest_route(
  self,
  signal: Signal,
  leeway: Leeway,
  edit budget: Budget,
  may_use: fn(Cable, Selection) -> Bool,
) -> List<Link>? {
  needed = signal.needed()
  var waiting = Heap<Arrival>(), settled = List<Arrival>(), seen = Map<Selection, Set<Name>>()
  var ways_on = Map<Name, List<Frozen<Selection>>>()
  source = Frozen.of(Selection { device: signal.from })
  waiting.push(Arrival { at: source, format: signal.format, cost: Cost {}, via: none }, is_cheaper)
  while waiting.pop(is_cheaper) is some(arrival) {
    is_first_visit = not seen.has(arrival.at)
    if not seen.get_or_insert(arrival.at, Set()).add(arrival.format) { continue }
    if arrival.at.device == signal.to {
      if arrival.format == needed { return route_to(arrival, settled) }
      continue
    }

    budget.spend(1 + @wiring.devices[arrival.at.device].converts.size)
    offers = @offers(arrival, leeway)

    // A source's own signal leaves by any output.
    cables = if arrival.via is none { @leaving[signal.from][..] } else { @feeds[arrival.at][..] }
    for name in cables {
      cable = @wiring.cables[name]
      budget.spend(1)
      selections = ways_on.get_or_insert_by(cable.to.device, () => {
        @selections_toward(cable.to.device, signal, edit budget)
      })

      for index, selection in selections {
        if index > 0 { budget.spend(1) }  // The cable's own step covers the first.
        if not may_use(cable, selection) { continue }
        is_selectable = selection.zone is none
          or @wiring.devices[selection.device].can_select(selection.zone, cable.to.port)
        if not is_selectable and leeway is :no_faults { continue }

        // Supposing a conversion costs the same from any format, so the cheapest arrival will do.
        var widened = List<Offer>()
        if leeway.may_lack_conversions() and is_first_visit {
          widened = offers + @supposed_offers(arrival, offers, cable, needed, leeway)
        }

        choices = if widened.is_empty() { offers[..] } else { widened[..] }
        budget.spend(choices.size)
        for choice in choices {
          is_carried = cable.carries.has(choice.format)
          if not is_carried and leeway is :no_faults { continue }
          var cost = Cost { ..choice.cost, links: choice.cost.links + 1 }
          if not is_carried { cost = cost.with_fault() }
          if not is_selectable { cost = cost.with_fault() }
          next = Arrival {
            at: selection,
            format: choice.format,
            cost,
            via: Via { cable: name, before: settled.size },
          }

          waiting.push(next, is_cheaper)
        }
      }
    }

    settled.push(arrival)
  }

  none
}

// The selections of a device that may take a signal on to its destination. A route never comes back
// to its source, and what a destination shows or plays comes from its main selection.
fn Network.selections_toward(
  self,
  device: Name,
  signal: Signal,
  edit budget: Budget,
) -> List<Frozen<Selection>> {
  useful = @upstream[signal.to]
  if device == signal.from or not useful.has(device) { return [] }
  if device == signal.to or @wiring.devices[device].zones().is_empty() {
    return [Frozen.of(Selection { device })]
  }

  budget.spend(@leaving[device].size)
  cables = @leaving[device].filter(name => useful.has(@wiring.cables[name].to.device))
  Set.of(cables.map(name => @feeders[name])).map(selection => Frozen.of(selection))
}

fn Cost.with_fault(self) -> Cost { Cost { ..self, faults: @faults + 1 } }

fn Cost.with_conversion(self) -> Cost { Cost { ..self, conversions: @conversions + 1 } }

fn Cost.with_missing_pass(self, device: Device, format: Name, leeway: Leeway) -> Cost {
  var cost = @with_fault()
  if leeway is :fewest_doubts { cost.doubts.note_missing_pass(device, format) }
  cost
}

fn Cost.with_missing_conversion(self, device: Device, leeway: Leeway) -> Cost {
  var cost = Cost {
    ..@with_fault().with_conversion(),
    missing_conversions: @missing_conversions + 1,
  }

  if leeway is :fewest_doubts { cost.doubts.note_missing_conversion(device) }
  cost
}

// A format that a device could put on its outputs, and the route's cost if it does.
data Offer { format: Name, cost: Cost }

fn Network.offers(self, arrival: Arrival, leeway: Leeway) -> List<Offer> {
  device = @wiring.devices[arrival.at.device]
  var offers = List<Offer>()
  if arrival.via is none or device.passes.has(arrival.format) {
    offers.push(Offer { format: arrival.format, cost: arrival.cost })
  } else if leeway.may_ask_to_pass(device, arrival.format) {
    offers.push(Offer {
      format: arrival.format,
      cost: arrival.cost.with_missing_pass(device, arrival.format, leeway),
    })
  }

  for conversion in device.converts {
    if conversion.from == arrival.format {
      offers.push(Offer { format: conversion.to, cost: arrival.cost.with_conversion() })
    }
  }

  offers
}

// What else the device could put on this cable, if it had a conversion that it lacks.
fn Network.supposed_offers(
  self,
  arrival: Arrival,
  offers: [Offer],
  cable: Cable,
  needed: Name,
  leeway: Leeway,
) -> List<Offer> {
  var formats = cable.carries.keys() + [needed]

  // If this device can't hand the signal on as it is, one more fault in the cable may spare the
  // next device.
  if offers.all(offer => offer.cost != arrival.cost) {
    target = @wiring.devices[cable.to.device]
    formats += target.passes.keys() + target.converts.map(conversion => conversion.from)
  }

  cost = arrival.cost.with_missing_conversion(@wiring.devices[arrival.at.device], leeway)
  formats.map(format => Offer { format, cost })
}

fn route_to(last: Arrival, settled: [Arrival]) -> List<Link> {
  var route = List<Link>(), arrival = copy last
  while arrival.via is some(Via { cable, before }) {
    route.push(Link { cable, format: arrival.format })
    arrival = settled[before]
  }

  route.reverse()
  route
}
