// The stored data, and the rules that every change to it has to follow. The tables are private, so
// handlers reach them only through access.stet.
part access, privacy

import server/saved_state { Tx }
import server/store
import ./plan { Plan }

pub type Title = Text
  where not it.is_blank() and it.char_count() <= 120, "must have 1 to 120 characters"

// Who works on a plan, by their account ids.
pub data Team { title: Title, owner: Text, installers: Set<Text> = Set() }

data TeamIndexes { owner: store.Index<Text>, person: store.Index<Text> }

TeamIndexes is store.Indexes<Text, Team> {
  fn add_keys(edit self, _plan_id: Text, team: Team) {
    claim every id: Text {
      @person.has(id) == ((old @person).has(id) or id == team.owner or team.installers.has(id))
    }

    @owner.add(team.owner)
    @person.add(team.owner)
    for installer in team.installers { @person.add(installer) }
  }
}

// One merged change. `change` and `receipt` are JSON, which takes far less memory than its values.
// Both are none once the entry has been trimmed.
pub data Entry {
  author: Text,
  change_id: Text,
  at: Moment,
  change: Text?,
  receipt: Text?,
  history_bytes: Size,    // the size of this entry's JSON and that of all before it, trimmed or not
  oldest_whole: Int = 1,  // the oldest revision that adding this one left untrimmed
}

fn Entry.trimmed(self) -> Entry { Entry { ..self, change: none, receipt: none } }

data EntryIndexes { change: store.Index<(Text, Text, Text)> }

// Two people who are offline can't agree on ids, so each author has their own.
EntryIndexes is store.Indexes<(Text, Int), Entry> {
  fn add_keys(edit self, key: (Text, Int), entry: Entry) {
    @change.add_unique((key.0, entry.author, entry.change_id))
  }
}

// Each table's key is a plan's id, which in `history` is followed by the revision.
pub type State {
  teams: store.Table<Text, Team, store.InMemory, TeamIndexes> = store.Table(),
  plans: store.Table<Text, Plan> = store.Table(),
  history: store.Table<(Text, Int), Entry, store.InMemory, EntryIndexes> = store.Table(),
}

pub State is store.Tables

pub const database = saved_state.Database<State>.new()

pub State is saved_state.Stored {
  keeps_members = true

  // These are proved for every route, including any that's added later.
  fn rules(before: State, after: State, edit tx: Tx) {
    // A new table won't compile until it's listed here.
    State { teams, plans, history } = after

    only_owner = teams.all_changes(before.teams, (_, was, now) => match (was, now) {
      (some(earlier), some(later)) => later.owner == earlier.owner
        and (earlier.owner == tx.user_id or is_only_leaving(tx.user_id, earlier, later))
      (some(team), none) | (none, some(team)) => team.owner == tx.user_id
      (none, none) => true
    })

    kept_only_owner =
      tx.keeps_rule("only its owner can make a plan, delete it or choose its team", only_owner)
    proved require kept_only_owner

    has_plan = teams.all_changes(before.teams, (plan_id, was, now) => {
      (was is none) == (now is none) or plans.has(plan_id) == (now is not none)
    })

    kept_has_plan = tx.keeps_rule("a team comes and goes with its plan", has_plan)
    proved require kept_has_plan

    only_team = plans.all_changes(before.plans, (plan_id, was, _) => {
      if was is none {
        after.is_on_team(tx.user_id, plan_id)
      } else {
        before.is_on_team(tx.user_id, plan_id)
      }
    })

    kept_only_team = tx.keeps_rule("only its team can change a plan", only_team)
    proved require kept_only_team

    is_recorded = plans.all_changes(before.plans, (plan_id, was, now) => match (was, now) {
      (some(earlier), some(later)) => later.revision == earlier.revision + 1
        and history.get((plan_id, later.revision))?.author == tx.user_id
      else => teams.has(plan_id) == (now is not none)
    })

    kept_recorded = tx.keeps_rule("each revision of a plan is in its history", is_recorded)
    proved require kept_recorded

    // With the rule on who changes a plan, this keeps a stranger from forging its history.
    only_revisions = history.all_changes(before.history, ((plan_id, revision), was, _) => {
      was is not none
        or (before.plans.get(plan_id) is some(earlier)
          and earlier.revision < revision
          and plans.get(plan_id)?.revision == revision)
    })

    kept_only_revisions = tx.keeps_rule("only a new revision adds to a history", only_revisions)
    proved require kept_only_revisions

    is_kept = history.all_changes(before.history, ((plan_id, _), was, now) => {
      was is none or now is not none or not teams.has(plan_id)
    })

    kept_is_kept = tx.keeps_rule("an entry lasts as long as its plan", is_kept)
    proved require kept_is_kept

    only_trimmed = history.all_changes(before.history, ((plan_id, revision), was, now) => {
      later = now else return true
      earlier = was else return later.change is not none and later.receipt is not none
      later == earlier.trimmed() and may_trim(before, after, plan_id, revision)
    })

    kept_only_trimmed =
      tx.keeps_rule("a plan's history is only rewritten to trim what doesn't fit", only_trimmed)
    proved require kept_only_trimmed
  }
}

// Whether this change made a later revision, which left no room for this one's entry.
fn may_trim(before: State, after: State, plan_id: Str, revision: Int) -> Bool {
  newest = after.plans.read(plan_id, it => it.revision) else return false
  revision < newest
    and not before.history.has((plan_id, newest))
    and after.history.has((plan_id, newest))
    and after.bytes_through(plan_id, newest) - after.bytes_through(plan_id, revision - 1)
      > max_history_bytes
}

fn State.bytes_through(self, plan_id: Str, revision: Int) -> Size {
  @history.read((plan_id, revision), it => it.history_bytes) else 0
}

fn is_only_leaving(user_id: Str, earlier: Team, later: Team) -> Bool {
  later.title == earlier.title
    and earlier.installers.all(id => id == user_id or later.installers.has(id))
    and earlier.installers.has_all(later.installers)
}

// Deletes the plans of someone who has closed their account, and takes them off the others. The
// library calls it as them.
pub fn State.remove_member(edit self, edit tx: Tx, _member_id: Str) {
  State { teams: _, plans: _, history: _ } = self  // A new table won't compile until it's listed.
  for (plan_id, team) in @teams.all_with_key(it => it.person, tx.user_id).to_list() {
    if team.owner == tx.user_id {
      @erase_plan(plan_id)
      for installer in team.installers { tx.withhold_stored_responses(installer) }
    } else {
      @drop_installer(plan_id, tx.user_id)
    }
  }
}

fn State.erase_plan(edit self, plan_id: Str) {
  @teams.remove(plan_id)
  @plans.remove(plan_id)
  _ = @history.remove_range(:under(plan_id))
}

fn State.drop_installer(edit self, plan_id: Str, user_id: Str) {
  _ = @teams.update(plan_id, team => { team.installers.swap_remove(user_id) })
}
