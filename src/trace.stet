// Traces an activity: finds the input settings under which all of its signals arrive together, or
// what prevents that. blame.stet and input_choice.stet search for those, but settings are only
// proposed there, and working.stet decides.
import json { Json }
import ./activity { Activity, Fault, Signal }
import ./blame
import ./input_choice
import ./plan { Plan }
import ./search { Budget, Network, OutOfSteps }
import ./wiring { Name }
import ./working { Setup, all_work, is_working, works }

pub type Trace =
  | working(Setup)
  | blocked(Blocked)
  | too_complex  // The search ran out of steps, so the activity isn't known to work.

pub Trace is Json { tag = :member("status") }

pub data Blocked { faults: List<Fault> }

// A change traces 50 activities twice at most, while other writers wait. With this many steps each,
// that takes about a fifth of the second that a change is allowed, or just over half of it if every
// device has 64 zones.
const steps_per_activity = 20_000

// Whether the activity of this name works in the plan, if the trace says so.
pub spec fn is_true_of(plan: Plan, name: Name, found: Trace) -> Bool {
  if found is :working(setup) {
    plan.activities.get(name) is some(wanted) and is_working(plan.wiring, wanted.signals, setup)
  }
}

// Traces each of a plan's activities.
pub fn trace_plan(plan: Plan) -> Map<Name, Trace> {
  claim every name: Name { result.has(name) == plan.activities.has(name) }
  claim every name, found in result { is_true_of(plan, name, found) }

  network = Network(plan.wiring)
  var traces = Map<Name, Trace>()
  for name, wanted in plan.activities { traces[name] = trace_activity(network, wanted) }
  traces
}

pub fn trace_activity(
  network: Network,
  wanted: Activity,
  steps: Int = steps_per_activity,
) -> Trace {
  claim if result is :working(setup) { is_working(network.wiring, wanted.signals, setup) }

  trace_signals(network, wanted.signals, steps)
}

// Traces activities as one that has all of their signals.
pub fn trace_together(network: Network, all: [Activity]) -> Trace {
  claim if result is :working(setup) { all_work(network.wiring, all, setup) }

  trace_signals(network, all.flat_map(it => copy it.signals), steps_per_activity * all.size)
}

fn trace_signals(network: Network, signals: [Signal], steps: Int) -> Trace {
  claim if result is :working(setup) { is_working(network.wiring, signals, setup) }

  var budget = Budget { steps }
  found = propose(network, signals, edit budget) catch OutOfSteps(_) { return :too_complex }
  if found is :working(setup) and not works(network.wiring, signals, setup) {
    panic("the search proposed settings that don't work")
  }

  found
}

// A clash of inputs is only looked for once each signal would arrive by itself.
fn propose(network: Network, signals: [Signal], edit budget: Budget) -> Trace {
  var faults = Set<Fault>()
  for signal in signals { faults.extend(blame.faults_of(network, signal, edit budget)) }
  if not faults.is_empty() { return :blocked(Blocked { faults: faults.keys() }) }
  if budget.is_spent() { return :too_complex }

  match take input_choice.choose(network, signals, edit budget) {
    :agreed(setup) => :working(setup)
    :clash(clash) => :blocked(Blocked { faults: [:needs_two_inputs(clash)] })
  }
}
