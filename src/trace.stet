// Traces an activity: finds the input settings under which all of its signals arrive together, or
// what prevents that. The search only proposes settings, and `works` decides.
import json { Json }
import ./activity { Activity, Clash, Fault, Link, Signal }
import ./blame
import ./bottleneck
import ./plan { Plan }
import ./search { Budget, Limits, Network, OutOfSteps }
import ./wiring { Name, Selection, Wiring }
import ./working { Setup, all_work, is_working, works }

pub type Trace =
  | working(Setup)
  | blocked(Blocked)
  | too_complex  // The search ran out of steps, so the activity isn't known to work.

pub Trace is Json { tag = :member("status") }

pub data Blocked { faults: List<Fault> }

// A change traces 50 activities twice at most, while other writers wait. With this many steps each,
// that takes about a fifth of the second that a change is allowed, or just over half of it if every
// device has 64 zones.
const steps_per_activity = 20_000

// Whether the activity of this name works in the plan, if the trace says so.
pub spec fn is_true_of(plan: Plan, name: Name, found: Trace) -> Bool {
  if found is :working(setup) {
    plan.activities.get(name) is some(wanted) and is_working(plan.wiring, wanted.signals, setup)
  }
}

// Traces each of a plan's activities.
pub fn trace_plan(plan: Plan) -> Map<Name, Trace> {
  claim every name: Name { result.has(name) == plan.activities.has(name) }
  claim every name, found in result { is_true_of(plan, name, found) }

  network = Network(plan.wiring)
  var traces = Map<Name, Trace>()
  for name, wanted in plan.activities { traces[name] = trace_activity(network, wanted) }
  traces
}

pub fn trace_activity(
  network: Network,
  wanted: Activity,
  steps: Int = steps_per_activity,
) -> Trace {
  claim if result is :working(setup) { is_working(network.wiring, wanted.signals, setup) }

  trace_signals(network, wanted.signals, steps)
}

// Traces activities as one that has all of their signals.
pub fn trace_together(network: Network, all: [Activity]) -> Trace {
  claim if result is :working(setup) { all_work(network.wiring, all, setup) }

  trace_signals(network, all.flat_map(it => copy it.signals), steps_per_activity * all.size)
}

fn trace_signals(network: Network, signals: [Signal], steps: Int) -> Trace {
  claim if result is :working(setup) { is_working(network.wiring, signals, setup) }

  var budget = Budget { steps }
  found = propose(network, signals, edit budget) catch OutOfSteps(_) { return :too_complex }
  if found is :working(setup) and not works(network.wiring, signals, setup) {
    panic("the search proposed settings that don't work")
  }

  found
}

// ## The search

fn propose(network: Network, signals: [Signal], edit budget: Budget) -> Trace {
  var faults = Set<Fault>()
  for signal in signals { faults.extend(blame.faults_of(network, signal, edit budget)) }
  if not faults.is_empty() { return :blocked(Blocked { faults: faults.keys() }) }
  if budget.is_spent() { return :too_complex }

  routes = route_each(network, signals, Map(), edit budget)
    else panic("a signal with no faults has a route")
  has_ties = routes.any(route => route.any(link => network.is_tie_line(link.cable)))
  plain = if has_ties {
    bottleneck.plain_clash(network, signals, routes, edit budget)
  } else {
    none
  }

  var best: Setup? = none
  clash = choose_inputs(
    network,
    signals,
    Map(),
    routes,
    edit best,
    edit budget,
  ) catch OutOfSteps(spent) {
    // Settings that were found in time work, even if others would have been better.
    return if best is some(setup) { :working(setup) } else { clashing(plain else fail spent) }
  }

  if best is some(setup) { return :working(setup) }
  first = clash else panic("routes that don't agree have a clash")
  sole = sole_clash(network, signals, Map(), none, edit budget) catch OutOfSteps(_) { plain }
  found = sole else first

  // Two signals down one tie line would get round any clash after it, but that's no fault of the
  // line.
  is_spare = network.feeds_a_tie_line(found.selection()) and plain?.device != found.device
  clashing(if is_spare { plain else found } else { found })
}

fn clashing(clash: Clash) -> Trace { :blocked(Blocked { faults: [:needs_two_inputs(clash)] }) }

// `routes` has each signal's best by itself, through the inputs in `chosen`. If they want a
// selection on two inputs, this tries each way to settle that in turn. It leaves in `best` the
// settings that take the fewest links, and then conversions. It returns the clash to blame if there
// turn out to be none.
// allow(may-not-terminate): each level narrows a selection's limit, and spends some of the budget.
fn choose_inputs(
  network: Network,
  signals: [Signal],
  chosen: Limits,
  routes: [List<Link>],
  edit best: Setup?,
  edit budget: Budget,
) -> Clash? {
  // Choosing more inputs can only make these routes worse.
  if not is_better(signals, routes, best) { return none }
  clash = match inputs_asked_by(network, routes) {
    :clash(found) => found
    :agreed(setup) => {
      best = setup
      return none
    }
  }

  // If some choice here only moves the trouble to another selection, that's the one to blame.
  var later: Clash? = none, narrowed = copy chosen
  for limit in network.ways_to_settle(clash, chosen) {
    narrowed[clash.selection()] = limit
    rerouted = route_each(network, signals, narrowed, edit budget) else continue
    other = choose_inputs(network, signals, narrowed, rerouted, edit best, edit budget)
    if not is_better(signals, routes, best) { return none }
    if later is none { later = other }
  }

  later else clash
}

fn is_better(signals: [Signal], routes: [List<Link>], best: Setup?) -> Bool {
  best is not some(setup) or totals_of(signals, routes) < totals_of(signals, setup.routes)
}

// How many links and conversions the signals' routes have in all.
fn totals_of(signals: [Signal], routes: [List<Link>]) -> (Int, Int) {
  var conversions = 0
  for number, route in routes {
    for index, link in route {
      if link.format != signals[number].format_before(route, index) { conversions += 1 }
    }
  }

  (routes.sum(it => it.size), conversions)
}

// Looks for a clash that's all that prevents the activity. It searches as `choose_inputs` does, but
// may leave one selection, `spared`, on as many inputs as the routes want.
// allow(may-not-terminate): each level narrows a selection's limit, and spends some of the budget.
fn sole_clash(
  network: Network,
  signals: [Signal],
  chosen: Limits,
  spared: Selection?,
  edit budget: Budget,
) -> Clash? {
  routes = try route_each(network, signals, chosen, edit budget)
  :clash(clash) = inputs_asked_by(network, routes, spared) else {
    return if inputs_asked_by(network, routes) is :clash(sole) { sole } else { none }
  }

  var narrowed = copy chosen
  for limit in network.ways_to_settle(clash, chosen) {
    narrowed[clash.selection()] = limit
    if sole_clash(network, signals, narrowed, spared, edit budget) is some(sole) { return sole }
  }

  if spared is none {
    sole_clash(network, signals, chosen, clash.selection(), edit budget)
  } else {
    none
  }
}

fn route_each(
  network: Network,
  signals: [Signal],
  chosen: Limits,
  edit budget: Budget,
) -> List<List<Link>>? {
  var routes = List<List<Link>>()
  for signal in signals {
    routes.push(try network.sound_route(signal, chosen, edit budget))
  }

  routes
}

type Choice = agreed(Setup) | clash(Clash)

fn inputs_asked_by(network: Network, routes: [List<Link>], spared: Selection? = none) -> Choice {
  var asked = Map<Selection, Name>()
  for route in routes {
    for index, link in route {
      selection = network.selection_after(route, index)
      port = network.wiring.cables[link.cable].to.port
      earlier = asked.get_or_insert(selection, port)
      if earlier != port and spared != selection {
        Selection { device, zone } = selection
        return :clash(Clash { device, zone, inputs: (earlier, port) })
      }
    }
  }

  var setup = Setup { inputs: Map(), routes: copy routes }
  for selection, port in asked {
    if selection.zone is some(zone) {
      setup.zones.get_or_insert(selection.device, Map()).put(zone, port)
    } else {
      setup.inputs[selection.device] = port
    }
  }

  :agreed(setup)
}
