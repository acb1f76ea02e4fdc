// These tests break each rule in `State.rules` on purpose. The routes never do, so nothing else
// would notice if a rule were weakened or removed.
import random
import ./samples
import ./wiring { Device }

fn tx_for(user_id: Str) -> Tx { saved_state.fake_tx(user_id, Moment.epoch()) }

fn State.send(edit self, user_id: Str, id: Str) {
  _ = @submit(tx_for(user_id), @admit("ann", "den"), Change { id, base: 0 })
}

// Ann owns the plan "den", and has changed it once. Bo and Di are its installers.
fn with_den() -> State {
  var state = State {}
  state.teams.put("den", Team { title: "Den", owner: "ann", installers: Set.of(["bo", "di"]) })
  state.plans.put("den", Plan.empty())
  state.send("ann", "first")
  state
}

fn is_allowed(user_id: Str, make_edit: fn(edit State)) -> Bool {
  before = with_den()
  var after = copy before, tx = tx_for(user_id)
  make_edit(edit after)
  saved_state.run_rules(before, after, edit tx)
  tx.broken_rule is none
}

test "only its owner can make or delete a plan" {
  expect is_allowed("ann", state => state.erase_plan("den"))
  expect not is_allowed(each("bo", "cy"), state => state.erase_plan("den"))
  expect not is_allowed("cy", state => state.teams.put("den", Team { title: "Den", owner: "cy" }))
  expect not is_allowed("cy", state => state.teams.put("new", Team { title: "Den", owner: "ann" }))
  expect not is_allowed("cy", state => {
    state.teams.put("new", Team { title: "Den", owner: "ann", installers: Set.of(["cy"]) })
    state.plans.put("new", Plan.empty())
  })
}

test "an installer can leave, but can't choose the rest of the team" {
  expect is_allowed(each("ann", "bo"), state => state.drop_installer("den", "bo"))
  expect not is_allowed("di", state => state.drop_installer("den", "bo"))
  expect not is_allowed(each("bo", "cy"), state => {
    _ = state.teams.update("den", team => { team.installers.add("cy") })
  })
}

test "closing an account deletes its plans, and nobody else's" {
  var state = with_den(), tx = tx_for("ann")
  state.teams.put("loft", Team { title: "Loft", owner: "cy" })
  state.remove_member(edit tx, "ann")
  expect state.teams.all().keys() == ["loft"]
  expect state.plans.size() == 0 and state.history.size() == 0
}

test "only its team can change a plan" {
  expect is_allowed("bo", state => state.send("bo", "second"))
  expect not is_allowed("cy", state => state.send("cy", "second"))
}

test "each revision of a plan is in its history, and stays there" {
  expect not is_allowed("ann", state => state.plans.put("den", Plan.empty()))
  expect not is_allowed("ann", state => state.plans.remove("den"))
  expect not is_allowed("ann", state => state.history.remove(("den", 1)))
  expect not is_allowed("ann", state => {
    state.send("ann", "second")
    state.history.remove(("den", 2))
  })
}

test "nobody can add to a history without making that revision" {
  expect not is_allowed(each("ann", "cy"), state => {
    first = state.history.get(("den", 1)) else panic("with_den made it")
    state.history.put(each(("den", 0), ("den", 2), ("loft", 1)), Entry {
      ..first,
      change_id: "forged",
    })
  })
}

test "a team comes and goes with its plan" {
  expect not is_allowed("ann", state => state.teams.remove("den"))
  expect not is_allowed("ann", state => state.teams.put("new", Team { title: "Den", owner: "ann" }))
}

test "a plan's history has a quota of revisions" {
  var state = with_den()
  for revision in 2..=10_000 { state.send("ann", "{revision}") }
  expect state.send("ann", "one more") fails error.Error { status: 409, .. }
  viewer = state.admit("ann", "den")
  expect state.preview(viewer, Change { id: "one more", base: 0 }) fails e
    and e.code == "history_full"
  expect state.preview(viewer, Change { id: "10000", base: 0 }) succeeds
}

test "paging through a history gives each later revision once, in order" {
  var state = with_den(), seen = List<Int>()
  for revision in 2..=250 { state.send("ann", "{revision}") }
  since = each(0, 49, 50, 249, 250)
  loop {
    page = state.history_after(state.admit("bo", "den"), seen.last() else since)
    seen += page.items.map(item => item.0)
    if page.next is none { break }
  }

  expect seen == List.filled_by(250 - since, index => since + 1 + index)
}

fn Entry.bytes(self) -> Int { (@change?.size else 0) + (@receipt?.size else 0) }

// Ann's plan after this many changes, one of whose receipts brings the history to `bytes` in all.
fn with_full_history(revisions: Int, padded: Int, bytes: Int) -> State {
  var state = with_den()
  for revision in 2..=revisions { state.send("ann", "{revision}") }
  padding = bytes - state.history.all().values().sum(entry => entry.bytes())
  for revision in padded..=revisions {
    _ = state.history.update(("den", revision), entry => {
      if revision == padded {
        entry.receipt = "{entry.receipt else ""}{" ".repeat(padding)}"
      }

      entry.history_bytes += padding
    })
  }

  state
}

// What's left of these entries once the oldest are trimmed, one by one, until the rest fit in 32
// MB.
fn as_trimmed(whole: [Entry]) -> List<Entry> {
  var left = copy whole
  for index in 0..left.size - 1 {
    if left.sum(entry => entry.bytes()) <= 32_000_000 { break }
    left[index].change = none
    left[index].receipt = none
  }

  left
}

test "a full history takes each change, and trims as few of the oldest as will do" (seed: u64) {
  set_time_limit(5m)
  var rng = random.new(seed), tx = tx_for("bo")
  revisions = 1 + rng.below(6)
  var state = with_full_history(revisions, 1 + rng.below(revisions), 32_000_000 - rng.below(400))
  var expected = state.history.all().values()
  for revision in revisions + 1..=revisions + 8 {
    before = copy state
    state.send("bo", "{revision}{"!".repeat(rng.below(60))}")
    saved_state.run_rules(before, state, edit tx)
    expect tx.broken_rule is none

    newest = state.history.get(("den", revision)) else panic("it was just sent")
    expect newest.change is not none and newest.receipt is not none
    expected = as_trimmed(expected + [newest])

    // This is named so that a failure doesn't print 32 MB.
    is_as_expected = state.history.all().values() == expected
    expect is_as_expected
  }
}

test "an entry is only rewritten to trim it, by a change that leaves it no room" {
  // Bo's change leaves no room for the first entry, and enough for the second.
  before = with_full_history(2, 1, 32_000_000)
  var after = copy before, tx = tx_for("bo")
  abuse = each("no change", "more than needed", "newest", "another author", "half", "removed")
  if abuse != "no change" { after.send("bo", "third") }
  revision = if abuse == "more than needed" { 2 } else if abuse == "newest" { 3 } else { 1 }
  expect after.history.update(("den", revision), entry => {
    entry = entry.trimmed()
    if abuse == "another author" { entry.author = "bo" }
    if abuse == "half" { entry.change = "null" }
  })

  if abuse == "removed" { after.history.remove(("den", 1)) }
  saved_state.run_rules(before, after, edit tx)
  expect tx.broken_rule is not none
}

test "a change that's too large by itself has all the others trimmed" {
  var state = with_den()
  state.send("ann", "second")
  expect state.trim_history("den", 3, 99_000_000) == 3
  expect state.history.all().values().map(entry => entry.bytes()) == [0, 0]
}

test "a trimmed change's id is refused to its author, whatever the edits, and free for others" {
  var state = with_full_history(2, 2, 32_000_000)
  state.send("ann", "third")
  state.send("ann", "fourth")
  again = Change { id: "2", base: each(0, 4, 99) }
  expect state.submit(tx_for("ann"), state.admit("ann", "den"), again) fails e
    and e.code == "already_merged"
    and "{e}".contains("revision 2")
  expect state.history.size() == 4
  state.send("bo", "2")
  expect state.history.size() == 5
}

test "a change from a trimmed base is merged as it would have been" {
  var full = with_full_history(2, 2, 32_000_000), roomy = with_full_history(2, 2, 1000)
  (viewer, tx) = (full.admit("bo", "den"), tx_for("bo"))
  for change in [
    Change { id: "build", base: 2, edits: samples.theater_edits() },
    Change {
      id: "late",
      base: 1,
      edits: [samples.remove_device("tv"), samples.add_device("vcr", Device {})],
    },
  ] {
    expect full.submit(tx, viewer, change) == roomy.submit(tx, viewer, change)
  }

  expect full.history.get(("den", 2))?.bytes() == 0 and full.plan(viewer) == roomy.plan(viewer)
}
