// Replacing a team's invitation link, so that whoever has the old one can't join by it.
import server/backend { Tx }
import ./rows { Team }
import ./state { State }

pub fn replace(edit db: State, edit tx: Tx, team_id: Text) {
  claim has_new_link(team_id, old db, db) and db.teams.differs_only_at((old db).teams, team_id)
  claim db.is_same_except_teams(old db) and identical(tx.members, (old tx).members)

  team = db.teams.get(team_id) else return
  invitation_code = tx.new_id()
  if invitation_code == team.invitation_code { panic("a new id has been used before") }
  db.teams.put(team_id, Team { ..team, invitation_code })
}

// Replaces the link of each team that this person is in.
pub fn replace_all_of(edit db: State, edit tx: Tx, person_id: Text) {
  claim ends_links_of(person_id, old db, db) and db.is_same_except_teams(old db)
  claim identical(tx.members, (old tx).members)

  keys = db.members.all_with_key(it => it.user, person_id).keys()
  for done, (team_id, _) in keys {
    invariant db.is_same_except_teams(old db) and identical(tx.members, (old tx).members)
    invariant every i in 0..done { has_new_link(keys[i].0, old db, db) }
    invariant every other: Text {
      keys[..done].has((other, person_id))
        or identical(db.teams.row(other), (old db).teams.row(other))
    }

    replace(edit db, edit tx, team_id)
  }
}

// Each of this person's teams has a new link, and every other team is as it was.
pub spec fn ends_links_of(person_id: Text, before: State, after: State) -> Bool {
  every team_id: Text {
    if before.members.has((team_id, person_id)) {
      has_new_link(team_id, before, after)
    } else {
      identical(after.teams.row(team_id), before.teams.row(team_id))
    }
  }
}

// The team's link has changed, and nothing else about it has.
spec fn has_new_link(team_id: Text, before: State, after: State) -> Bool {
  match (before.teams.row(team_id), after.teams.row(team_id)) {
    (some(was), some(now)) => {
      now.invitation_code != was.invitation_code
        and identical(Team { ..now, invitation_code: was.invitation_code }, was)
    }
    (was, now) => was is none and now is none
  }
}
