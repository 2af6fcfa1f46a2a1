// What each of the rules in `State.rules` means. Each compares the State before a change with the
// State after it, and `actor` is whoever made the change.
import ./state { State }

fn facilitates(db: State, actor: Str, team_id: Str) -> Bool {
  db.members.get((team_id, actor))?.is_facilitator == true
}

// ## Teams

pub fn facilitator_changes_team(before: State, after: State, actor: Str) -> Bool {
  after.teams.all_changes(before.teams, (team_id, old_team, _) => {
    old_team is none or facilitates(before, actor, team_id)
  })
}

pub fn scale_is_fixed(before: State, after: State) -> Bool {
  after.teams.all_changes(before.teams, (_, old_team, new_team) => {
    old_team is none or new_team is none or old_team?.scale == new_team?.scale
  })
}

pub fn team_keeps_facilitator(before: State, after: State) -> Bool {
  after.members.all_changes(before.members, ((team_id, _), _, _) => {
    not after.teams.has(team_id) or after.members.count_by(it => it.facilitated, team_id) > 0
  })
}
