// The stored data, and the rules that every change to it has to follow. The tables are private, so
// handlers reach them only through access.stet.
part access

import server/saved_state { Tx }
import server/store

pub type Title = Text
  where not it.is_blank() and it.char_count() <= 120, "must have 1 to 120 characters"

// Who works on a plan, by their account ids.
pub data Team { title: Title, owner: Text }

data TeamIndexes { owner: store.Index<Text> }

TeamIndexes is store.Indexes<Text, Team> {
  fn add_keys(edit self, _plan_id: Text, team: Team) { @owner.add(team.owner) }
}

pub type State { teams: store.Table<Text, Team, store.InMemory, TeamIndexes> = store.Table() }
pub State is store.Tables

pub const database = saved_state.Database<State>.new()

pub State is saved_state.Stored {
  keeps_members = true

  fn rules(before: State, after: State, edit tx: Tx) {
    // A new table won't compile until it's listed here.
    State { teams } = after

    only_owner = teams.all_old_rows(before.teams, team => team.owner == tx.user_id)
      and teams.all_new_values(before.teams, team => team.owner, id => id == tx.user_id)
    tx.guard_rule("only its owner can make or delete a plan", only_owner)
  }
}

// Deletes the plans of someone who has closed their account. The library calls it as them.
pub fn State.remove_member(edit self, edit tx: Tx, _member_id: Str) {
  State { teams: _ } = self  // A new table won't compile until it's listed here.
  for plan_id in @teams.all_with_key(it => it.owner, tx.user_id).keys() { @teams.remove(plan_id) }
}
