// Who is in a team: joining by its link, changing what someone does in it, and leaving.
import server/backend { Request, Tx, User }
import server/members { Members }
import ./access
import ./account
import ./links
import ./rows { Member }
import ./state { database, State }

pub data Teammate { key id: Text, name: Text, is_facilitator: Bool, is_watching: Bool, is_me: Bool }

// `invitation_code` is none for anyone but a facilitator.
pub data Roster { people: List<Teammate>, invitation_code: Text? }

export query roster(user: User, db: State, team_id: Text) -> Roster {
  claim if succeeds { db.members.has((team_id, user.id)) }
  claim if succeeds and result.invitation_code is not none {
    db.members.row((team_id, user.id))?.is_facilitator == true
  }

  viewer = access.viewer(db, user, team_id)
  Roster { people: teammates(db, viewer), invitation_code: viewer.invitation_code() }
}

// Everyone in the viewer's team, in the order of their names.
pub fn teammates(db: State, viewer: access.Viewer) -> List<Teammate> {
  people = db.members.all().under(viewer.team_id).to_list().map((((_, id), member)) => Teammate {
    id,
    name: account.name_of(db, id),
    is_facilitator: member.is_facilitator,
    is_watching: member.is_watching,
    is_me: id == viewer.id,
  })

  people.sorted_by(person => person.name.lower_ascii())
}

// ## Accounts

// `email` is none unless the viewer is a facilitator.
pub data Account { key id: Text, is_disabled: Bool, email: Text? }

// A query that reads the accounts can't take `db`, so it only follows changes every 2 seconds.
// That's why this is apart from the roster.
export query accounts_of(user: User, request: Request, team_id: Text) -> List<Account> {
  accounts = database.members()
  database.read(request, db => accounts_shown(db, accounts, user, team_id))
}

fn accounts_shown(db: State, accounts: Members, user: User, team_id: Text) -> List<Account> {
  claim if succeeds { db.members.has((team_id, user.id)) }

  // A facilitator gets the address of each of the team's people, and anyone else gets none.
  claim if succeeds {
    result.map(shown => shown.id) == db.members.keys_in(:under(team_id)).map(key => key.1)
  }

  spec is_facilitator = db.members.row((team_id, user.id))?.is_facilitator == true
  claim if succeeds {
    every shown in result {
      shown.email == if is_facilitator { accounts.get(shown.id)?.name } else { none }
    }
  }

  viewer = access.viewer(db, user, team_id)
  db.members.keys_in(:under(team_id)).map(((_, id)) => Account {
    id,
    is_disabled: account.is_disabled(accounts, id),
    email: viewer.email_of(accounts, id),
  })
}

// ## Invitations

pub data Invitation { team_name: Text, is_accepted: Bool }

export query invitation(user: User, db: State, code: Text) -> Invitation {
  (team_id, team_name) = access.inviting_team(db, code)
  Invitation { team_name, is_accepted: db.members.has((team_id, user.id)) }
}

// Returns the team's id. Someone who is in it already stays as they are.
export mutation accept(user: User, edit db: State, code: Text) -> Text {
  claim if succeeds {
    db.teams.row(result)?.invitation_code == code
      and db.members.has((result, user.id))
      and db.members.differs_only_at((old db).members, (result, user.id))
  }

  (team_id, _) = access.inviting_team(db, code)
  if not db.members.has((team_id, user.id)) {
    db.members.insert((team_id, user.id), Member { is_facilitator: false })
  }

  team_id
}

export mutation replace_link(user: User, edit db: State, edit tx: Tx, team_id: Text) {
  _ = access.facilitator(db, user, team_id)
  links.replace(edit db, edit tx, team_id)
}

// ## Changing and removing people
// `State.rules` refuses any of these that would leave the team with no facilitator.

export mutation set_facilitator(
  user: User,
  edit db: State,
  team_id: Text,
  person_id: Text,
  is_facilitator: Bool,
) {
  member = access.member_to_change(db, access.facilitator(db, user, team_id), person_id)
  db.members.put((team_id, person_id), Member { ..member, is_facilitator })
}

export mutation set_watching(
  user: User,
  edit db: State,
  team_id: Text,
  person_id: Text,
  is_watching: Bool,
) {
  member = access.member_to_change(db, access.viewer(db, user, team_id), person_id)
  db.members.put((team_id, person_id), Member { ..member, is_watching })
}

// People leave by removing themselves. The link is replaced, so that they can't come back by it.
export mutation remove(user: User, edit db: State, edit tx: Tx, team_id: Text, person_id: Text) {
  _ = access.member_to_change(db, access.viewer(db, user, team_id), person_id)
  db.members.remove((team_id, person_id))
  db.remove_player_cards(team_id, person_id)
  links.replace(edit db, edit tx, team_id)
}
