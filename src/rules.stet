// What each of the rules in `State.rules` means. Each compares the State before a change with the
// State after it, and `actor` is whoever made the change. Those on cards are in face_down.stet.
import server/members { Members }
import ./account
import ./rows { Sprint, Team, max_rounds }
import ./state { State }
import ./words

pub fn facilitates(db: State, actor: Str, team_id: Str) -> Bool {
  db.members.get((team_id, actor))?.is_facilitator == true
}

// ## Teams

// The one exception is the link, which is replaced when a member leaves, or staff disable one.
pub fn facilitator_changes_team(
  before: State,
  after: State,
  actor: Str,
  is_staff: Bool,
  accounts: Members,
) -> Bool {
  after.teams.all_changes(before.teams, (team_id, old_team, new_team) => {
    previous = old_team else return true
    if facilitates(before, actor, team_id) { return true }
    is_leaving = before.members.has((team_id, actor)) and not after.members.has((team_id, actor))
    (is_leaving or (is_staff and has_disabled_member(after, accounts, team_id)))
      and new_team is some(team)
      and Team { ..team, invitation_code: previous.invitation_code } == previous
  })
}

fn has_disabled_member(db: State, accounts: Members, team_id: Str) -> Bool {
  db.members.keys_in(:under(team_id)).any(key => account.is_disabled(accounts, key.1))
}

// People only promote themselves by starting a team, or by taking over a stuck one that they're in.
pub fn facilitator_changes_members(
  before: State,
  after: State,
  actor: Str,
  accounts: Members,
) -> Bool {
  after.members.all_changes(before.members, ((team_id, person_id), was, now) => {
    if facilitates(before, actor, team_id) { return true }
    if person_id != actor { return false }
    is_new_team = not before.teams.has(team_id)
    now?.is_facilitator != true
      or is_new_team
      or (was is not none and before.is_stuck(accounts, team_id))
  })
}

pub fn scale_is_fixed(before: State, after: State) -> Bool {
  after.teams.all_changes(before.teams, (_, old_team, new_team) => {
    old_team is none or new_team is none or old_team?.scale == new_team?.scale
  })
}

pub fn team_keeps_facilitator(before: State, after: State) -> Bool {
  after.teams.all_changes(before.teams, (team_id, _, _) => is_led(after, team_id))
    and after.members.all_changes(before.members, ((team_id, _), _, _) => is_led(after, team_id))
}

fn is_led(db: State, team_id: Str) -> Bool {
  not db.teams.has(team_id) or db.members.count_by(it => it.facilitated, team_id) > 0
}

pub fn leaving_replaces_link(before: State, after: State) -> Bool {
  after.members.all_changes(before.members, ((team_id, _), _, member) => {
    if member is not none { return true }
    team = after.teams.get(team_id) else return true
    before.teams.get(team_id)?.invitation_code != team.invitation_code
  })
}

// ## Tasks

pub fn facilitator_changes_tasks(before: State, after: State, actor: Str) -> Bool {
  after.tasks.all_changes(before.tasks, ((team_id, _), _, _) => facilitates(before, actor, team_id))
}

// A task never goes back to an earlier round either, so each round has just one wording.
pub fn wording_begins_round(before: State, after: State) -> Bool {
  after.tasks.all_changes(before.tasks, (_, old_task, new_task) => {
    (some(was), some(now)) = (old_task, new_task) else return true
    now.round > was.round or (now.round == was.round and now.wording == was.wording)
  })
}

// Every other rule lets a rewording take away cards and a size, or cut a split short.
pub fn rewording_shows(before: State, after: State) -> Bool {
  after.tasks.all_changes(before.tasks, (_, old_task, new_task) => {
    (some(was), some(now)) = (old_task, new_task) else return true
    now.wording == was.wording or not words.read_the_same(now.wording, was.wording)
  })
}

pub fn rounds_are_limited(before: State, after: State) -> Bool {
  after.tasks.all_new_values(before.tasks, task => task.round, round => round <= max_rounds)
}

// Otherwise a late card for a task that was removed could land on a new one.
pub fn numbers_are_used_once(before: State, after: State) -> Bool {
  never_counts_down = after.teams.all_changes(before.teams, (_, old_team, new_team) => {
    (some(was), some(now)) = (old_team, new_team) else return true
    now.tasks_added >= was.tasks_added
  })

  never_counts_down and after.tasks.all_changes(before.tasks, ((team_id, number), old_task, _) => {
    old_task is not none or tasks_added(before, team_id) < number <= tasks_added(after, team_id)
  })
}

fn tasks_added(db: State, team_id: Str) -> Int { db.teams.get(team_id)?.tasks_added else 0 }

// ## Reveals

// A reveal is never edited, and is only removed along with its task.
pub fn reveal_is_final(before: State, after: State, actor: Str) -> Bool {
  after.reveals.all_changes(before.reveals, ((team_id, number, round), old_reveal, new_reveal) => {
    revealed = new_reveal else return not after.tasks.has((team_id, number))
    task = before.tasks.get((team_id, number)) else return false
    old_reveal is none
      and facilitates(before, actor, team_id)
      and task.round == round
      and task.wording == revealed.wording
  })
}

// ## Explanations

// A facilitator only marks those who haven't written, and an explanation only goes with its task.
pub fn reasons_are_own(before: State, after: State, actor: Str) -> Bool {
  after.explanations.all_changes(before.explanations, ((team_id, number, _, player), was, now) => {
    match now {
      some(:written(_)) => player == actor and before.members.has((team_id, actor))
      some(:spoken | :excused) =>
        facilitates(before, actor, team_id) and was is not some(:written(_))
      none => facilitates(before, actor, team_id) and not after.tasks.has((team_id, number))
    }
  })
}

// A rewording may cut a round short, but can't bring back words whose split wasn't heard.
pub fn revote_waits(before: State, after: State) -> Bool {
  after.tasks.all_changes(before.tasks, ((team_id, number), old_task, new_task) => {
    (some(was), some(now)) = (old_task, new_task) else return true
    if now.round == was.round { return true }
    (now.wording != was.wording or before.may_revote(team_id, number, was.round))
      and before.may_vote_on(team_id, number, now.wording)
  })
}

// ## Sprints

// The one exception is the marks, which anyone in the team may change.
pub fn facilitator_changes_sprints(before: State, after: State, actor: Str) -> Bool {
  after.sprints.all_changes(before.sprints, ((team_id, _), old_sprint, new_sprint) => {
    if facilitates(before, actor, team_id) { return true }
    (some(was), some(now)) = (old_sprint, new_sprint) else return false
    before.members.has((team_id, actor)) and Sprint { ..now, done: was.done } == was
  })
}

pub fn done_tasks_stay(before: State, after: State) -> Bool {
  after.sprints.all_changes(before.sprints, ((team_id, _), old_sprint, new_sprint) => {
    was = old_sprint else return true
    kept = new_sprint?.tasks else []
    not after.teams.has(team_id)
      or was.tasks.all(number => not was.done.has(number) or kept.has(number))
  })
}

// Otherwise a planned task could be called an extra, which the capacity leaves out.
pub fn extras_came_later(before: State, after: State) -> Bool {
  after.sprints.all_changes(before.sprints, (_, old_sprint, new_sprint) => {
    now = new_sprint else return true
    was = old_sprint else return now.extras.is_empty()
    now.tasks.all(number => {
      now.extras.has(number) == (was.extras.has(number) or not was.tasks.has(number))
    })
  })
}

pub fn record_is_exact(before: State, after: State, actor: Str) -> Bool {
  after.records.all_changes(before.records, ((team_id, number), _, new_record) => {
    record = new_record else return true
    sprint = before.sprints.get((team_id, number)) else return false
    facilitates(before, actor, team_id)
      and record.tasks.map(task => task.number) == sprint.tasks
      and record.tasks.all(task => {
        before.tasks.get((team_id, task.number))?.wording.title == task.title
          and before.size_of(team_id, task.number) == task.size
          and sprint.done.has(task.number) == task.is_done
          and sprint.extras.has(task.number) == task.is_extra
      })
  })
}

// A finished sprint and its record only go with their team.
pub fn finish_is_final(before: State, after: State) -> Bool {
  after.records.all_changes(before.records, ((team_id, _), was, now) => {
    was is none or (now is none and not after.teams.has(team_id))
  })
    and after.sprints.all_changes(before.sprints, (key, was, now) => {
      was is none or not before.records.has(key) or (now is none and not after.teams.has(key.0))
    })
}

// What the queue says of a carried task is only removed with that task.
pub fn carrying_is_real(before: State, after: State) -> Bool {
  after.carried_from.all_changes(before.carried_from, ((team_id, number), _, new_sprint) => {
    sprint = new_sprint else return not after.tasks.has((team_id, number))
    was = before.sprints.get((team_id, sprint)) else return false
    after.records.has((team_id, sprint)) and was.tasks.has(number) and not was.done.has(number)
  })
}

pub fn sprint_keeps_capacity(before: State, after: State) -> Bool {
  after.sprints.all_changes(before.sprints, ((team_id, _), old_sprint, new_sprint) => {
    sprint = new_sprint else return true
    earlier = old_sprint else return before.teams.get(team_id)?.capacity == sprint.capacity
    earlier.capacity == sprint.capacity
  })
}

// So a planned task keeps its wording and its size, for as long as its team exists.
pub fn only_queued_tasks_change(before: State, after: State) -> Bool {
  after.tasks.all_changes(before.tasks, ((team_id, number), old_task, _) => {
    was_queued = before.teams.get(team_id) is some(team) and team.queue.has(number)
    old_task is none or was_queued or not after.teams.has(team_id)
  })
}
