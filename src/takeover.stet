// Freeing a team whose facilitators have all been disabled.
import server/backend { Request, Tx, User }
import ./access
import ./rows { Member }
import ./state { database, State }

// A query that takes `db` can't read the accounts.
export query is_offered(user: User, request: Request, team_id: Text) -> Bool {
  accounts = database.members()
  database.read(request, db => db.is_stuck(accounts, access.viewer(db, user, team_id).team_id))
}

export mutation accept(user: User, edit db: State, edit tx: Tx, team_id: Text) {
  spec own_key = (team_id, user.id)
  spec is_in_team = (old db).teams.has(team_id) and (old db).members.has(own_key)
  claim succeeds == (is_in_team and (old db).is_stuck((old tx).members, team_id))

  // They become a facilitator, and nothing else changes.
  claim if succeeds and (old db).members.row(own_key) is some(was) {
    db.members.row(own_key) == Member { ..was, is_facilitator: true }
  }

  claim db.members.differs_only_at((old db).members, own_key) and db.is_same_except_members(old db)

  viewer = access.successor(db, tx.members, user, team_id)
  db.members.put((team_id, viewer.id), Member { ..viewer.member, is_facilitator: true })
}
