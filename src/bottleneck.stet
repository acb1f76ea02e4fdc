// All that's special about two matrices, which are devices that have zones. Where alike cables join
// them, the search would try every way to share those out before it found that none will do. So a
// clash of inputs is found here by counting.
import ./activity { Clash, Link, Signal }
import ./search { Budget, Limit, Network }
import ./wiring { Name, Selection }

// A trunk is a cable between two matrices, beside which another selection feeds one just like it.
fn is_trunk(network: Network, name: Name) -> Bool {
  wiring = network.wiring
  cable = wiring.cables[name]
  not wiring.devices[cable.from.device].zones().is_empty()
    and not wiring.devices[cable.to.device].zones().is_empty()
    and network.leaving[cable.from.device].any(other => {
      twin = wiring.cables[other]
      twin.to.device == cable.to.device
        and network.feeders[other] != network.feeders[name]
        and twin.carries == cable.carries
    })
}

// Counts only if one of the signals' shortest routes takes a trunk, so that others keep their
// steps.
pub fn clash_across_trunks(
  network: Network,
  signals: [Signal],
  routes: [List<Link>],
  edit budget: Budget,
) -> Clash? {
  if not routes.any(route => route.any(link => is_trunk(network, link.cable))) { return none }
  counted_clash(network, signals, routes, edit budget)
}

// Whether a counted clash is to be reported in place of one that the search found. Two signals down
// one trunk would get round any clash after it, so the search may name the selection that feeds the
// trunk. That isn't at fault if counting finds the clash at another device.
pub fn overrules(network: Network, counted: Clash, searched: Clash) -> Bool {
  counted.device != searched.device
    and network.feeds.get(searched.selection()) is some(cables)
    and cables.any(name => is_trunk(network, name))
}

// ## Counting

// The selections of a device that feed the next one on a route, or else its own screen or speakers.
type Passage = sole(Selection) | several(device: Name, next: Name)

fn Passage.selections(self, network: Network) -> List<Selection> {
  match self {
    :sole(selection) => [selection]
    :several(device, next) => selections_between(network, device, next).keys()
  }
}

// The selections of one device that feed cables to another.
fn selections_between(network: Network, from: Name, to: Name) -> Set<Selection> {
  cables = network.leaving[from].filter(name => network.wiring.cables[name].to.device == to)
  Set.of(cables.map(name => network.feeders[name]))
}

// The selection and the input by which a route takes a passage.
data Entrance { selection: Selection, input: Name }

fn entrances_of(network: Network, route: [Link]) -> Map<Passage, Entrance> {
  var entrances = Map<Passage, Entrance>()
  for index, link in route {
    end = network.wiring.cables[link.cable].to
    selection = network.selection_after(route, index)
    var passage = Passage.sole(selection)
    if route.get(index + 1) is some(onward) {
      next = network.wiring.cables[onward.cable].to.device
      if selections_between(network, end.device, next).size > 1 {
        passage = :several(end.device, next)
      }
    }

    entrances[passage] = Entrance { selection, input: end.port }
  }

  entrances
}

// A signal, and the passages of its shortest route that it isn't known to have a way round.
data Traveler { signal: Signal, entrances: Map<Passage, Entrance> }

// Looks for a passage that has fewer selections than the signals need of it. `routes` has each
// signal's shortest. If this finds a clash, no settings work, but it doesn't find every one.
pub fn counted_clash(
  network: Network,
  signals: [Signal],
  routes: [List<Link>],
  edit budget: Budget,
) -> Clash? {
  var travelers = List.filled_by(signals.size, index => {
    Traveler { signal: signals[index], entrances: entrances_of(network, routes[index]) }
  })

  for passage in Set.of(travelers.flat_map(it => it.entrances.keys())) {
    rivals = too_many_for(network, passage, edit travelers, edit budget) else continue
    if clash_among(rivals) is some(clash) { return clash }
  }

  none
}

// A signal that can't do without a passage. `other` is an entrance by another input, if it has one.
data Rival { source: Name, entrance: Entrance, other: Entrance? }

fn can_share(network: Network, a: Rival, b: Rival) -> Bool {
  may_run_together(network, a.source, b.source)
    and (a.entrance.input == b.entrance.input or a.other is not none or b.other is not none)
}

// Whether signals from two sources could reach one input. One would have to come through the
// other's source.
fn may_run_together(network: Network, a: Name, b: Name) -> Bool {
  a == b or may_go_through(network, a, b) or may_go_through(network, b, a)
}

fn may_go_through(network: Network, source: Name, name: Name) -> Bool {
  device = network.wiring.devices[name]
  network.downstream[source].has(name)
    and not (device.passes.is_empty() and device.converts.is_empty())
}

// More signals than the passage has selections, of which each needs one to itself.
fn too_many_for(
  network: Network,
  passage: Passage,
  edit travelers: List<Traveler>,
  edit budget: Budget,
) -> List<Rival>? {
  selections = passage.selections(network)

  // This takes no steps, and is as far as most activities get.
  wishes =
    travelers.filter_map(it => (copy it.signal.from, copy (try it.entrances.get(passage)).input))
  if Set.of(wishes).size <= selections.size { return none }

  var rivals = List<Rival>()
  for edit traveler in travelers {
    entrance = traveler.entrances.get(passage) else continue
    if rivals.any(it => it.source == traveler.signal.from and it.entrance == entrance) { continue }
    rival = traveler.as_rival(network, passage, selections, edit budget) else continue
    if not rivals.any(it => can_share(network, it, rival)) { rivals.push(rival) }
    if rivals.size > selections.size { return rivals }
  }

  none
}

// It's none if the signal has a way round the passage's selections.
fn Traveler.as_rival(
  edit self,
  network: Network,
  passage: Passage,
  selections: [Selection],
  edit budget: Budget,
) -> Rival? {
  rival = Rival { source: @signal.from, entrance: @entrances[passage], other: none }
  detour = route_without(network, @signal, selections, [rival.entrance.input], edit budget)
    else return rival
  inputs = network.wiring.devices[rival.entrance.selection.device].inputs.keys()
  way = route_without(network, @signal, selections, inputs, edit budget) else detour
  taken = entrances_of(network, way)
  @entrances.retain((each, _) => taken.has(each))
  Rival { ..rival, other: try taken.get(passage) }
}

// The shortest route that has none of these selections on any of these inputs.
fn route_without(
  network: Network,
  signal: Signal,
  selections: [Selection],
  inputs: [Name],
  edit budget: Budget,
) -> List<Link>? {
  limits = Map.of(selections, it => (copy it, Limit.any_but(copy inputs)))
  network.sound_route(signal, limits, edit budget)
}

// Two of them want one selection. If both can only come by one input, the clash is further back.
fn clash_among(rivals: [Rival]) -> Clash? {
  for index, second in rivals {
    for first in rivals[..index] {
      Entrance { selection, input } = first.entrance
      if second.entrance.selection != selection { continue }
      for choice in [some(second.entrance), second.other, first.other] {
        if choice is some(it) and it.selection == selection and it.input != input {
          return Clash { device: selection.device, zone: selection.zone, inputs: (input, it.input) }
        }
      }
    }
  }

  none
}
