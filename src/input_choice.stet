// Chooses the inputs under which signals arrive together, or the clash to blame if there are none.
import ./activity { Clash, Link, Signal }
import ./bottleneck
import ./search { Budget, Limits, Network, OutOfSteps }
import ./wiring { Name, Selection }
import ./working { Setup }

pub type Choice = agreed(Setup) | clash(Clash)

// Each of the signals has to have a sound route.
pub fn choose(network: Network, signals: [Signal], edit budget: Budget) -> Choice {
  routes = route_each(network, signals, Map(), edit budget)
    else panic("a signal with no faults has a route")

  // This comes first, since the search may leave no steps for it.
  counted = bottleneck.clash_across_trunks(network, signals, routes, edit budget)

  var best: Setup? = none
  met = find_best(network, signals, Map(), routes, edit best, edit budget) catch OutOfSteps(spent) {
    // Settings that were found in time work, even if others would have been better.
    return if best is some(setup) { :agreed(setup) } else { :clash(counted else fail spent) }
  }

  if best is some(setup) { return :agreed(setup) }
  clash = met else panic("routes that don't agree have a clash")
  :clash(clash_to_report(network, signals, clash, counted, edit budget))
}

// No settings work. `met` is the clash that the search met, and `counted` any that counting found.
// The one that's reported is the first of these that there is:
// 1. `counted`, if the steps run out here, or if it overrules the one that would be reported below;
// 2. a clash that's all that prevents the activity;
// 3. `met`.
fn clash_to_report(
  network: Network,
  signals: [Signal],
  met: Clash,
  counted: Clash?,
  edit budget: Budget,
) -> Clash {
  sole = sole_clash(network, signals, Map(), none, edit budget) catch OutOfSteps(_) {
    return counted else met
  }

  searched = sole else met
  if counted is some(it) and bottleneck.overrules(network, it, searched) { it } else { searched }
}

// `routes` has each signal's best by itself, through the inputs in `chosen`. If they want a
// selection on two inputs, this tries each way to settle that in turn. It leaves in `best` the
// settings that take the fewest links, and then conversions. It returns the clash to blame if there
// turn out to be none.
// allow(may-not-terminate): each level narrows a selection's limit, and spends some of the budget.
fn find_best(
  network: Network,
  signals: [Signal],
  chosen: Limits,
  routes: [List<Link>],
  edit best: Setup?,
  edit budget: Budget,
) -> Clash? {
  // Choosing more inputs can only make these routes worse.
  if not is_better(signals, routes, best) { return none }
  clash = match inputs_asked_by(network, routes) {
    :clash(found) => found
    :agreed(setup) => {
      best = setup
      return none
    }
  }

  // If some choice here only moves the trouble to another selection, that's the one to blame.
  var later: Clash? = none, narrowed = copy chosen
  for limit in network.ways_to_settle(clash, chosen) {
    narrowed[clash.selection()] = limit
    rerouted = route_each(network, signals, narrowed, edit budget) else continue
    other = find_best(network, signals, narrowed, rerouted, edit best, edit budget)
    if not is_better(signals, routes, best) { return none }
    if later is none { later = other }
  }

  later else clash
}

fn is_better(signals: [Signal], routes: [List<Link>], best: Setup?) -> Bool {
  best is not some(setup) or totals_of(signals, routes) < totals_of(signals, setup.routes)
}

// How many links and conversions the signals' routes have in all.
fn totals_of(signals: [Signal], routes: [List<Link>]) -> (Int, Int) {
  var conversions = 0
  for number, route in routes {
    for index, link in route {
      if link.format != signals[number].format_before(route, index) { conversions += 1 }
    }
  }

  (routes.sum(it => it.size), conversions)
}

// Looks for a clash that's all that prevents the activity. It searches as `find_best` does, but
// may leave one selection, `spared`, on as many inputs as the routes want.
// allow(may-not-terminate): each level narrows a selection's limit, and spends some of the budget.
fn sole_clash(
  network: Network,
  signals: [Signal],
  chosen: Limits,
  spared: Selection?,
  edit budget: Budget,
) -> Clash? {
  routes = try route_each(network, signals, chosen, edit budget)
  :clash(clash) = inputs_asked_by(network, routes, spared) else {
    return if inputs_asked_by(network, routes) is :clash(sole) { sole } else { none }
  }

  var narrowed = copy chosen
  for limit in network.ways_to_settle(clash, chosen) {
    narrowed[clash.selection()] = limit
    if sole_clash(network, signals, narrowed, spared, edit budget) is some(sole) { return sole }
  }

  if spared is none {
    sole_clash(network, signals, chosen, clash.selection(), edit budget)
  } else {
    none
  }
}

fn route_each(
  network: Network,
  signals: [Signal],
  chosen: Limits,
  edit budget: Budget,
) -> List<List<Link>>? {
  var routes = List<List<Link>>()
  for signal in signals {
    routes.push(try network.sound_route(signal, chosen, edit budget))
  }

  routes
}

fn inputs_asked_by(network: Network, routes: [List<Link>], spared: Selection? = none) -> Choice {
  var asked = Map<Selection, Name>()
  for route in routes {
    for index, link in route {
      selection = network.selection_after(route, index)
      port = network.wiring.cables[link.cable].to.port
      earlier = asked.get_or_insert(selection, port)
      if earlier != port and spared != selection {
        Selection { device, zone } = selection
        return :clash(Clash { device, zone, inputs: (earlier, port) })
      }
    }
  }

  var setup = Setup { inputs: Map(), routes: copy routes }
  for selection, port in asked {
    if selection.zone is some(zone) {
      setup.zones.get_or_insert(selection.device, Map()).put(zone, port)
    } else {
      setup.inputs[selection.device] = port
    }
  }

  :agreed(setup)
}
