// Starting a team, and its settings.
import calls { Edit }
import server/backend { Tx, User }
import ../share/scale { Scale }
import ./access { Viewer }
import ./places
import ./rows { Member, Team }
import ./state { State }
import ./words

pub type TeamName = rows.TeamName
pub type Capacity = rows.Capacity

pub data Summary {
  key id: Text,
  name: TeamName,
  scale: Scale,
  people: Int,
  is_facilitator: Bool,
  is_watching: Bool,
}

fn summary_for(db: State, viewer: Viewer) -> Summary {
  Summary {
    id: viewer.team_id,
    name: viewer.team.name,
    scale: viewer.team.scale,
    people: db.members.count_under(viewer.team_id),
    is_facilitator: viewer.member.is_facilitator,
    is_watching: viewer.member.is_watching,
  }
}

export query mine(user: User, db: State) -> List<Summary> {
  access.memberships(db, user).map(viewer => summary_for(db, viewer))
}

export query summary(user: User, db: State, team_id: Text) -> Summary {
  claim if succeeds { db.members.has((team_id, user.id)) }

  summary_for(db, access.viewer(db, user, team_id))
}

// Returns the new team's id.
export mutation create(
  user: User,
  edit db: State,
  edit tx: Tx,
  name: TeamName,
  scale: Scale,
  capacity: Capacity,
) -> Text {
  team_id = tx.new_id()
  db.teams.insert(team_id, Team { name, scale, capacity, invitation_code: tx.new_id() })
  db.members.insert((team_id, user.id), Member { is_facilitator: true })
  team_id
}

export mutation rename(
  user: User,
  edit db: State,
  team_id: Text,
  change: Edit<TeamName>,
) -> TeamName {
  team = access.facilitator(db, user, team_id).team
  name = change.over(team.name)
  db.teams.put(team_id, Team { ..team, name })
  name
}

export mutation set_capacity(
  user: User,
  edit db: State,
  team_id: Text,
  change: Edit<Capacity>,
) -> Capacity {
  team = access.facilitator(db, user, team_id).team
  capacity = change.over(team.capacity)
  db.teams.put(team_id, Team { ..team, capacity })
  capacity
}

// The facilitator types the team's name, since this can't be undone.
export mutation delete(user: User, edit db: State, team_id: Text, name: Text) {
  // A facilitator's request is accepted just when the name reads the same, as a title would.
  spec is_facilitator = (old db).members.row((team_id, user.id))?.is_facilitator == true
  spec is_named = (old db).teams.row(team_id) is some(team)
    and words.as_one_line(team.name) == words.as_one_line(name)
  claim succeeds == (is_facilitator and is_named)
  claim if succeeds { not db.teams.has(team_id) }
  claim if succeeds and places.all_placed_once(old db) { places.all_placed_once(db) }
  claim if succeeds and places.are_sound(old db) { places.all_sprints_fit(db) }

  viewer = access.facilitator(db, user, team_id)
  if words.as_one_line(viewer.team.name) != words.as_one_line(name) {
    fail calls.invalid("That isn't the team's name.", field: "name")
  }

  db.teams.remove(team_id)
  _ = db.members.remove_range(:under(team_id))
  _ = db.tasks.remove_range(:under(team_id))
  db.remove_team_cards(team_id)
  _ = db.reveals.remove_range(:under(team_id))
  _ = db.explanations.remove_range(:under(team_id))
  _ = db.sprints.remove_range(:under(team_id))
  _ = db.records.remove_range(:under(team_id))
  _ = db.carried_from.remove_range(:under(team_id))
  prove if places.all_placed_once(old db) { places.all_placed_once(db) } by {
    places.deleting_keeps_one_place(old db, db, team_id)
  }

  prove every key: (Text, Int) {
    key.0 == team_id or db.size_of(key.0, key.1) == (old db).size_of(key.0, key.1)
  }

  prove if places.are_sound(old db) { places.all_sprints_fit(db) } by {
    places.sprints_still_fit(old db, db)
  }
}
