// Who may see and do what. Handlers get and save rows through these functions, and don't test the
// caller themselves.
part of state

import error
import json
import server/http { SignedIn }
import server/members
import ./edits { Change }
import ./receipt

const max_plans_owned = 20
const max_installers = 50
const max_revisions = 10_000
const max_history_bytes = 32_000_000

// Someone on a plan's team. Only this module can make one, so a handler can't skip the check.
pub check Viewer { user_id: Text, plan_id: Text, pub readonly team: Team }

fn State.is_on_team(self, user_id: Str, plan_id: Str) -> Bool {
  @teams.get(plan_id) is some(team) and (team.owner == user_id or team.installers.has(user_id))
}

// Anyone else gets 404, as if the plan didn't exist.
fn State.admit(self, user_id: Str, plan_id: Str) -> Viewer {
  claim succeeds
    == (@teams.row(plan_id) is some(team)
      and (team.owner == user_id or team.installers.has(user_id)))
  claim if succeeds { result.plan_id == plan_id and result.user_id == user_id }

  if not @is_on_team(user_id, plan_id) { fail error.not_found() }
  Viewer { user_id, plan_id, team: @teams.get(plan_id) else panic("is_on_team has just found it") }
}

pub fn State.reader(self, caller: SignedIn<Text>, plan_id: Str) -> Viewer {
  @admit(caller.id, plan_id)
}

// Use this inside a change, since the rules are about whoever `tx` is for.
pub fn State.writer(self, tx: Tx, plan_id: Str) -> Viewer { @admit(tx.user_id, plan_id) }

fn Viewer.check_is_owner(self) {
  if @team.owner != @user_id {
    fail error.forbidden("Only the plan's owner can do that.", code: "not_owner")
  }
}

// ## Plans

// The teams that the caller is on, by plan id.
pub fn State.teams_of(self, caller: SignedIn<Text>, cursor: Str) -> store.Page<(Text, Team)> {
  claim if succeeds {
    every item in result.items {
      identical(@teams.row(item.0), some(item.1))
        and (item.1.owner == caller.id or item.1.installers.has(caller.id))
    }
  }

  @teams
    .all_with_key(it => it.person, caller.id)
    .page(cursor, 100, (plan_id, team) => (plan_id, team))
}

pub fn State.plan(self, viewer: Viewer) -> Plan {
  @plans.get(viewer.plan_id) else panic("a team is saved with its plan")
}

// Makes a plan for whoever the change is for, and returns its id.
pub fn State.add_plan(edit self, edit tx: Tx, title: Title) -> Text {
  if @teams.count_by(it => it.owner, tx.user_id) >= max_plans_owned {
    fail error.conflict("You can own at most {max_plans_owned} plans.", code: "too_many_plans")
  }

  plan_id = tx.new_id()
  @teams.insert(plan_id, Team { title, owner: tx.user_id })
  @plans.insert(plan_id, Plan.empty())
  plan_id
}

pub fn State.delete_plan(edit self, edit tx: Tx, viewer: Viewer) {
  viewer.check_is_owner()
  @erase_plan(viewer.plan_id)
  for user_id in viewer.team.installers { tx.withhold_stored_responses(user_id) }
}

// ## Installers

// Lets in the member who has this name, and returns them.
pub fn State.add_installer(edit self, tx: Tx, viewer: Viewer, name: Str) -> members.Member {
  viewer.check_is_owner()
  member = tx.members.by_name(name)
    else fail error.new(422, "Nobody has joined by that name.", code: "no_such_member")
  if member.id == viewer.team.owner { fail error.conflict("You own this plan.", code: "is_owner") }

  var team = copy viewer.team
  team.installers.add(member.id)
  if team.installers.size > max_installers {
    fail error.conflict("A plan can have at most {max_installers} installers.", code: "team_full")
  }

  @teams.put(viewer.plan_id, team)
  member
}

// The owner may remove any installer, and an installer may leave.
pub fn State.remove_installer(edit self, edit tx: Tx, viewer: Viewer, user_id: Str) {
  if user_id != viewer.user_id { viewer.check_is_owner() }
  if not viewer.team.installers.has(user_id) { fail error.not_found() }
  @drop_installer(viewer.plan_id, user_id)
  tx.withhold_stored_responses(user_id)
}

// ## Changes

// The changes that came after a revision, oldest first, each with the revision that it made.
pub fn State.history_after(self, viewer: Viewer, revision: Int) -> store.Page<(Int, Entry)> {
  claim if succeeds {
    every item in result.items {
      identical(@history.row((viewer.plan_id, item.0)), some(item.1))
    }
  }

  later = @history.all().under(viewer.plan_id).after((viewer.plan_id, revision))
  later.page("", 100, ((_, made), entry) => (made, entry))
}

// The entry for a revision, if it was this author's change of this id that made it.
spec fn State.entry_of(self, plan_id: Text, revision: Int, author: Str, change_id: Str) -> Entry? {
  entry = try @history.row((plan_id, revision))
  if entry.author == author and entry.change_id == change_id { entry } else { none }
}

spec fn State.has_merged(self, plan_id: Text, author: Str, change_id: Str) -> Bool {
  any revision: Int { @entry_of(plan_id, revision, author, change_id) is not none }
}

// Merges a change, and returns its receipt as JSON. A repeat gets the first receipt for as long as
// that's kept, since an installer may lose their signal again before the reply.
pub fn State.submit(edit self, tx: Tx, viewer: Viewer, change: Change) -> Text {
  // A new change gets the receipt that `work_out` gives, as a preview does, and saves its plan.
  claim if succeeds and not (old self).has_merged(viewer.plan_id, tx.user_id, change.id) {
    (old @plans).row(viewer.plan_id) is some(before)
      and receipt.work_out(before, change) returns worked_out
      and receipt.is_true_receipt(before, worked_out.0, change, worked_out.1)
      and identical(@plans.row(viewer.plan_id), some(worked_out.0))
      and result == json.encode(worked_out.1)
  }

  // From then on, sending it again changes nothing, and gets a receipt that's in the history.
  claim if succeeds {
    any revision: Int {
      @entry_of(viewer.plan_id, revision, tx.user_id, change.id)?.receipt == result
    }
  }

  claim if fails or (old self).has_merged(viewer.plan_id, tx.user_id, change.id) {
    identical(self, old self)
  }

  // However large the history is, a new change that can be merged is taken, up to the 10,000th.
  claim if not (old self).has_merged(viewer.plan_id, tx.user_id, change.id)
      and (old @plans).row(viewer.plan_id) is some(before)
      and before.revision < 10_000
      and receipt.work_out(before, change) returns _ {
    succeeds
  }

  (reply, merged) = @decide(viewer, tx.user_id, change)
  after = merged else return reply
  sent = json.encode(change)
  history_bytes = @bytes_through(viewer.plan_id, after.revision - 1) + sent.size + reply.size
  oldest_whole = @trim_history(viewer.plan_id, after.revision, history_bytes)
  entry = Entry {
    author: tx.user_id,
    change_id: change.id,
    at: tx.now,
    change: sent,
    receipt: reply,
    history_bytes,
    oldest_whole,
  }

  @history.insert((viewer.plan_id, after.revision), entry)
  @plans.put(viewer.plan_id, after)
  reply
}

// The receipt or the refusal that the viewer would get by sending this change now.
pub fn State.preview(self, viewer: Viewer, change: Change) -> Text {
  @decide(viewer, viewer.user_id, change).0
}

// Returns a change's receipt as JSON, and the plan to save unless it's a repeat. Every refusal
// belongs here, so that a preview gets it too.
fn State.decide(self, viewer: Viewer, author: Str, change: Change) -> (Text, Plan?) {
  if @first_receipt(viewer, author, change) is some(first) { return (first, none) }

  (after, worked_out) = receipt.work_out(@plan(viewer), change)
  if after.revision > max_revisions {
    fail error.conflict(
      "This plan's history is full, so copy it to a new plan.",
      code: "history_full",
    )
  }

  (json.encode(worked_out), after)
}

// Makes room for revision `next`, whose entry will bring the history to `history_bytes` in all.
// Returns the oldest revision that's left whole.
fn State.trim_history(edit self, plan_id: Str, next: Int, history_bytes: Size) -> Int {
  claim identical(self, State { ..old self, history: @history })
  claim trims_only_excess(old self, self, plan_id, next, history_bytes)

  var oldest = @history.read((plan_id, next - 1), it => it.oldest_whole) else 1
  while oldest < next and history_bytes - @bytes_through(plan_id, oldest - 1) > max_history_bytes {
    invariant trims_only_excess(old self, self, plan_id, next, history_bytes)

    _ = @history.update((plan_id, oldest), entry => { entry = entry.trimmed() })
    oldest += 1
  }

  oldest
}

// Whether each entry is as it was, or is one of this plan's that didn't fit, and has been trimmed.
spec fn trims_only_excess(was: State, now: State, plan_id: Text, next: Int, bytes: Size) -> Bool {
  every key: (Text, Int) {
    identical(now.history.row(key), was.history.row(key))
      or (key.0 == plan_id
        and key.1 < next
        and was.history.row(key) is some(entry)
        and identical(now.history.row(key), some(entry.trimmed()))
        and bytes - (was.history.row((plan_id, key.1 - 1))?.history_bytes else 0)
          > max_history_bytes)
  }
}

// The receipt that its author was given for this change, if they've sent it before.
fn State.first_receipt(self, viewer: Viewer, author: Str, change: Change) -> Text? {
  claim @has_merged(viewer.plan_id, author, change.id) == (fails or result is not none)

  ((_, revision), entry) = try @history.find(it => it.change, (viewer.plan_id, author, change.id))
  (some(sent), some(first)) = (entry.change, entry.receipt)
    else fail error.conflict("That id was merged as revision {revision}.", code: "already_merged")

  earlier = json.try_decode<Change>(sent) else panic("submit saved it as JSON")
  if earlier != change {
    fail error.conflict("You've used that id for a different change.", code: "id_reused")
  }

  first
}
