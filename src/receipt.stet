// Works out what a change would do to a plan, without saving anything.
import error
import format
import json { Json }
import ./activity { Activity }
import ./edits { Change, Edit, Outcome, Reason }
import ./plan { Plan }
import ./trace { Trace }
import ./wiring { Cable, Device, Name }

const max_devices = 100
const max_cables = 500
const max_activities = 50
const max_alternatives = 1000
const max_plan_bytes = 1_000_000

// A plan as it's shown to the people who work on it.
pub data Contents is Json {
  revision: Int,
  devices: Map<Name, Device>,
  cables: Map<Name, Cable>,
  activities: Map<Name, Activity>,
  alternatives: List<ShownAlternative>,
}

pub data ShownAlternative { id: Int, proposal: Edit, reason: Reason, revision: Int }

pub fn contents_of(plan: Plan) -> Contents {
  Contents {
    revision: plan.revision,
    devices: plan.wiring.devices,
    cables: plan.wiring.cables,
    activities: plan.activities,
    alternatives: plan.alternatives.map((id, it) => {
      ShownAlternative { id, proposal: it.proposal, reason: it.reason, revision: it.revision }
    }),
  }
}

pub data Receipt is Json {
  revision: Int,
  accepted: List<Outcome>,
  edits: List<Outcome>,
  effects: format.Flat<Effects>,
}

// `traces` has each activity that's new or that now traces differently, even if it still works,
// since someone then has to select other inputs.
pub data Effects { breaks: List<Name>, fixes: List<Name>, traces: Map<Name, Trace> }

fn effects_between(before: Map<Name, Trace>, after: Map<Name, Trace>) -> Effects {
  // An activity that stops working is always reported, along with what prevents it.
  claim every name: Name {
    result.breaks.has(name)
      == (before.get(name) is some(:working(_))
        and after.get(name) is some(now)
        and now is not :working(_))
  }

  claim every name: Name {
    result.fixes.has(name)
      == (after.get(name) is some(:working(_))
        and before.get(name) is some(was)
        and was is not :working(_))
  }

  claim every name, now in result.traces { identical(after.get(name), some(now)) }
  claim every name, now in after { result.traces.has(name) or before.get(name) == now }
  claim every name in result.breaks { identical(result.traces.get(name), after.get(name)) }
  claim every name in result.fixes { identical(result.traces.get(name), after.get(name)) }

  traces = after.filter((name, now) => before.get(name) != now)
  kept = after.keys().filter(name => before.has(name))
  Effects {
    breaks: kept.filter(name => before[name] is :working(_) and after[name] is not :working(_)),
    fixes: kept.filter(name => before[name] is not :working(_) and after[name] is :working(_)),
    traces,
  }
}

// Whether each activity that's said to work does so in `plan`, with the settings that are given.
// One that's fixed comes with its settings, and one that's broken with a trace that isn't working.
spec fn is_traced_truly(plan: Plan, effects: Effects) -> Bool {
  (every name, found in effects.traces { trace.is_true_of(plan, name, found) })
    and (every name in effects.fixes { effects.traces.get(name) is some(:working(_)) })
    and (every name in effects.breaks {
      effects.traces.get(name) is some(found) and found is not :working(_)
    })
}

pub spec fn is_true_receipt(before: Plan, after: Plan, change: Change, receipt: Receipt) -> Bool {
  receipt.revision == after.revision
    and plan.is_faithful_merge(before, after, change, receipt.accepted, receipt.edits)
    and is_traced_truly(after, receipt.effects.value)
}

// Returns the plan as it would be after the change, and the receipt for the change's author.
pub fn work_out(before: Plan, change: Change) -> (Plan, Receipt) {
  claim if succeeds { is_true_receipt(before, result.0, change, result.1) }

  // An activity is in `breaks` just if it traced as working, is still there, and no longer does.
  claim if succeeds {
    every name: Name {
      result.1.effects.value.breaks.has(name)
        == (trace.trace_plan(before).get(name) is some(:working(_))
          and trace.trace_plan(result.0).get(name) is some(now)
          and now is not :working(_))
    }
  }

  if change.base > before.revision {
    fail error.conflict("The plan is only at revision {before.revision}.", code: "unknown_base")
  }

  var after = copy before
  merged = after.merge(change)
  check_quotas(after)
  effects = effects_between(trace.trace_plan(before), trace.trace_plan(after))
  receipt = Receipt {
    revision: after.revision,
    accepted: merged.accepted,
    edits: merged.edits,
    effects: format.Flat(effects),
  }

  (after, receipt)
}

fn check_quotas(plan: Plan) {
  check_quota(plan.wiring.devices.size, max_devices, "devices")
  check_quota(plan.wiring.cables.size, max_cables, "cables")
  check_quota(plan.activities.size, max_activities, "activities")
  check_quota(plan.alternatives.size, max_alternatives, "alternatives")
  check_quota(json.encode(contents_of(plan)).size, max_plan_bytes, "bytes")
}

fn check_quota(count: Int, limit: Int, noun: Literal) {
  if count > limit {
    fail error.conflict("A plan can have at most {limit} {noun}.", code: "plan_full")
  }
}
