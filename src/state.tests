// These tests break each rule in `State.rules` on purpose. The routes never do, so nothing else
// would notice if a rule were weakened or removed.

fn tx_for(user_id: Str) -> Tx { saved_state.fake_tx(user_id, Moment.epoch()) }

// Ann owns the plan "den".
fn with_den() -> State {
  var state = State {}
  state.teams.put("den", Team { title: "Den", owner: "ann" })
  state
}

fn is_allowed(user_id: Str, make_edit: fn(edit State)) -> Bool {
  before = with_den()
  var after = copy before, tx = tx_for(user_id)
  make_edit(edit after)
  saved_state.run_rules(before, after, edit tx)
  tx.broken_rule is none
}

test "only its owner can make or delete a plan" {
  expect is_allowed("ann", state => state.teams.remove("den"))
  expect not is_allowed("cy", state => state.teams.remove("den"))
  expect not is_allowed("cy", state => state.teams.put("den", Team { title: "Den", owner: "cy" }))
  expect not is_allowed("cy", state => state.teams.put("new", Team { title: "Den", owner: "ann" }))
}

test "closing an account deletes its plans, and nobody else's" {
  var state = with_den(), tx = tx_for("ann")
  state.teams.put("loft", Team { title: "Loft", owner: "cy" })
  state.remove_member(edit tx, "ann")
  expect state.teams.all().keys() == ["loft"]
}
