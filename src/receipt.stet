// Works out what a change would do to a plan, without saving anything.
import error
import json { Json }
import ./activity { Activity }
import ./edits { Change, Edit, Outcome, Reason }
import ./plan { Plan }
import ./wiring { Cable, Device, Name }

const max_devices = 100
const max_cables = 500
const max_activities = 50
const max_alternatives = 1000
const max_plan_bytes = 1_000_000

// A plan as it's shown to the people who work on it.
pub data Contents is Json {
  revision: Int,
  devices: Map<Name, Device>,
  cables: Map<Name, Cable>,
  activities: Map<Name, Activity>,
  alternatives: List<ShownAlternative>,
}

pub data ShownAlternative { id: Int, proposal: Edit, reason: Reason, revision: Int }

pub fn contents_of(plan: Plan) -> Contents {
  Contents {
    revision: plan.revision,
    devices: plan.wiring.devices,
    cables: plan.wiring.cables,
    activities: plan.activities,
    alternatives: plan.alternatives.map((id, it) => {
      ShownAlternative { id, proposal: it.proposal, reason: it.reason, revision: it.revision }
    }),
  }
}

pub data Receipt is Json { revision: Int, accepted: List<Outcome>, edits: List<Outcome> }

// Returns the plan as it would be after the change, and the receipt for the change's author.
pub fn work_out(before: Plan, change: Change) -> (Plan, Receipt) {
  if change.base > before.revision {
    fail error.conflict("The plan is only at revision {before.revision}.", code: "unknown_base")
  }

  var after = copy before
  merged = after.merge(change)
  check_quotas(after)
  receipt = Receipt { revision: after.revision, accepted: merged.accepted, edits: merged.edits }
  (after, receipt)
}

fn check_quotas(plan: Plan) {
  check_quota(plan.wiring.devices.size, max_devices, "devices")
  check_quota(plan.wiring.cables.size, max_cables, "cables")
  check_quota(plan.activities.size, max_activities, "activities")
  check_quota(plan.alternatives.size, max_alternatives, "alternatives")
  check_quota(json.encode(contents_of(plan)).size, max_plan_bytes, "bytes")
}

fn check_quota(count: Int, limit: Int, noun: Literal) {
  if count > limit {
    fail error.conflict("A plan can have at most {limit} {noun}.", code: "plan_full")
  }
}
