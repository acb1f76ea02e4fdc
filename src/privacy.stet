// Proves that the replies that show a plan say nothing of any plan whose team the caller isn't on.
// Nothing calls this code.
part of state

import ./activity_routes { AllTraces, Names, OneTrace }
import ./plan_routes { ShownPlan }
import ./preview_routes

// Each route that reads one plan's contents. Add a case for each new one.
pub type Read = show | trace_all | trace_one(Text) | together(Names) | preview(Change)

type Answer =
  | shown(ShownPlan)
  | all_traces(AllTraces)
  | one_trace(OneTrace)
  | previewed(Text)
  | refused(error.Error)

fn State.answer(
  self,
  everyone: members.Members,
  caller: SignedIn<Text>,
  plan_id: Str,
  asked: Read,
) -> Answer {
  {
    match asked {
      :show => Answer.shown(plan_routes.shown_plan(self, everyone, caller, plan_id))
      :trace_all => :all_traces(activity_routes.all_traces(self, caller, plan_id))
      :trace_one(name) => :one_trace(activity_routes.one_trace(self, caller, plan_id, name))
      :together(names) => :one_trace(activity_routes.joint_trace(self, caller, plan_id, names))
      :preview(change) => :previewed(preview_routes.previewed(self, caller, plan_id, change))
    }
  } catch refusal {
    :refused(refusal)
  }
}

// This doesn't call `is_on_team`, or a slip there would change the rule along with the code.
fn is_outsider(team: Team?, user_id: Str) -> Bool {
  team is not some(it) or (it.owner != user_id and not it.installers.has(user_id))
}

// Making, changing or deleting someone else's plan, or any entry of its history, makes no
// difference to any answer, even to a refusal, and even if that's the plan that the caller asks
// for.
pub fn hidden_plan_changes_no_answer(
  edit state: State,
  everyone: members.Members,
  caller: SignedIn<Text>,
  asked_id: Text,
  asked: Read,
  hidden_id: Text,
  other: (Team, Plan)?,
  revision: Int,
  entry: Entry?,
) -> ProofOnly<Bool> fails nothing {
  claim result

  if not (is_outsider(state.teams.get(hidden_id), caller.id) and is_outsider(other?.0, caller.id)) {
    return proof_only(true)
  }

  before = state.answer(everyone, caller, asked_id, asked)
  if other is some((team, contents)) {
    state.teams.put(hidden_id, team)
    state.plans.put(hidden_id, contents)
  } else {
    state.teams.remove(hidden_id)
    state.plans.remove(hidden_id)
  }

  if entry is some(it) {
    state.history.put((hidden_id, revision), it)
  } else {
    state.history.remove((hidden_id, revision))
  }

  after = state.answer(everyone, caller, asked_id, asked)
  proof_only(identical(before, after))
}
