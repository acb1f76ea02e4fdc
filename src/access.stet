// Who may see and do what. Handlers get and save rows through these functions, and don't test the
// caller themselves.
part of state

import error

const max_plans_owned = 20

// Makes a plan for whoever the change is for, and returns its id.
pub fn State.add_plan(edit self, edit tx: Tx, title: Title) -> Text {
  if @teams.count_by(it => it.owner, tx.user_id) >= max_plans_owned {
    fail error.conflict("You can own at most {max_plans_owned} plans.", code: "too_many_plans")
  }

  plan_id = tx.new_id()
  @teams.insert(plan_id, Team { title, owner: tx.user_id })
  plan_id
}
