// Who may see and do what. Queries and mutations begin by asking for a Viewer, and get their rows
// with that.
import calls
import server/backend { User }
import server/members { Members }
import ./rows { Member, Sprint, Task, Team }
import ./state { State }

// One of a team's own people. Only this module can make one, so an export can't skip the check.
pub check Viewer {
  pub readonly id: Text,
  pub readonly member: Member,
  pub readonly team_id: Text,
  pub readonly team: Team,
}

const no_such_team = "That team doesn't exist, or you aren't in it."

// A stranger gets the same answer whether or not the team exists.
pub fn viewer(db: State, user: User, team_id: Str) -> Viewer {
  claim succeeds == (db.members.has((team_id, user.id)) and db.teams.has(team_id))

  member = db.members.get((team_id, user.id)) else fail calls.not_found(no_such_team)
  team = db.teams.get(team_id) else fail calls.not_found(no_such_team)
  Viewer { id: user.id, member, team_id, team }
}

pub fn facilitator(db: State, user: User, team_id: Str) -> Viewer {
  found = viewer(db, user, team_id)
  found.check_facilitates()
  found
}

// Someone who may take over as the team's facilitator.
pub fn successor(db: State, accounts: Members, user: User, team_id: Str) -> Viewer {
  found = viewer(db, user, team_id)
  if not db.is_stuck(accounts, team_id) {
    fail calls.forbidden("You can't take over, since the team has a facilitator who can run it.")
  }

  found
}

pub fn Viewer.check_plays(self) {
  if @member.is_watching {
    fail calls.forbidden("You're only watching, so you can't play a card.")
  }
}

fn Viewer.check_facilitates(self) {
  if not @member.is_facilitator { fail calls.forbidden("Only a facilitator can do that.") }
}

// ## People

// The user, as each of their teams knows them.
pub fn memberships(db: State, user: User) -> List<Viewer> {
  db.members.all_with_key(it => it.user, user.id).keys().map(key => viewer(db, user, key.0))
}

// Anyone may change their own place in a team, and a facilitator may change anyone's.
pub fn member_to_change(db: State, asker: Viewer, person_id: Str) -> Member {
  if person_id != asker.id { asker.check_facilitates() }
  db.members.get((asker.team_id, person_id))
    else fail calls.not_found("That person is no longer in the team.")
}

pub fn Viewer.invitation_code(self) -> Text? {
  if @member.is_facilitator { @team.invitation_code } else { none }
}

// An account's name is its email address.
pub fn Viewer.email_of(self, accounts: Members, teammate_id: Str) -> Text? {
  if @member.is_facilitator { accounts.get(teammate_id)?.name } else { none }
}

// Returns the team's id and name, which is all that a link shows before it's accepted.
pub fn inviting_team(db: State, code: Str) -> (Text, Text) {
  (team_id, team) = db.teams.find(it => it.invitation_code, code)
    else fail calls.not_found("That invitation link doesn't work any more. Ask for a new one.")
  (team_id, team.name)
}

// ## Tasks

pub fn task(db: State, asker: Viewer, number: Int) -> Task {
  db.tasks.get((asker.team_id, number)) else fail calls.not_found("That task has been removed.")
}

// A task can only be changed or voted on while it's in the queue.
pub fn queued_task(db: State, asker: Viewer, number: Int) -> Task {
  found = task(db, asker, number)
  if not asker.team.queue.has(number) {
    fail calls.invalid("That task has been planned in a sprint, so it's no longer in the queue.")
  }

  found
}

// ## Sprints

// A sprint can only be changed until it's finished.
pub fn open_sprint(db: State, asker: Viewer, number: Int) -> Sprint {
  if db.records.has((asker.team_id, number)) {
    fail calls.invalid("That sprint has been finished, so it can't be changed.")
  }

  db.sprints.get((asker.team_id, number))
    else fail calls.invalid("That sprint is gone, since all its tasks were put back.")
}
