// Hearing from both ends of a split round, and starting the next.
import calls { Seen }
import server/backend { User }
import ./access { Viewer }
import ./room { RoundId }
import ./rounds { task_as_seen }
import ./rows { Explanation, Task, Wording, max_rounds }
import ./state { State }

pub type Reason = rows.Reason

export mutation explain(user: User, edit db: State, seen: Seen<RoundId>, reason: Reason) {
  id = seen.value
  check_can_be_heard(db, access.viewer(db, user, id.team_id), seen)
  if not is_asked(db, id, user.id) {
    fail calls.forbidden("Only the highest and lowest voters are asked to explain.")
  }

  db.explanations.put(id.card_key(user.id), :written(reason))
}

// A facilitator notes that someone has spoken, or else excuses them. What they wrote is kept.
export mutation mark_heard(
  user: User,
  edit db: State,
  seen: Seen<RoundId>,
  player_id: Text,
  is_excused: Bool,
) {
  id = seen.value
  check_can_be_heard(db, access.facilitator(db, user, id.team_id), seen)
  if not is_asked(db, id, player_id) { fail calls.invalid("That person wasn't asked to explain.") }
  if db.explanations.get(id.card_key(player_id)) is some(:written(_)) { return }
  mark: Explanation = if is_excused { :excused } else { :spoken }
  db.explanations.put(id.card_key(player_id), mark)
}

// A split that a rewording cut short can still be heard, or its words could never be brought back.
fn check_can_be_heard(db: State, viewer: Viewer, seen: Seen<RoundId>) {
  id = seen.value
  _ = access.queued_task(db, viewer, id.task)
  is_waiting = db.reveals.has(id.key()) and not db.may_revote(id.team_id, id.task, id.round)
  if not is_waiting { _ = task_as_seen(db, viewer, seen) }
}

fn is_asked(db: State, id: RoundId, player_id: Str) -> Bool {
  db.reveals.get(id.key())?.asks(player_id) == true
}

export mutation start_next_round(user: User, edit db: State, seen: Seen<RoundId>) {
  id = seen.value
  task = task_as_seen(db, access.facilitator(db, user, id.team_id), seen)
  if not db.reveals.has(id.key()) { fail calls.invalid("Reveal this round's cards first.") }
  if not db.may_revote(id.team_id, id.task, task.round) {
    fail calls.invalid("First hear from one of the highest voters, and one of the lowest.")
  }

  check_may_begin(db, RoundId { ..id, round: task.round + 1 }, task.wording)
  db.tasks.put((id.team_id, id.task), Task { wording: task.wording, round: task.round + 1 })
}

// Every round after the first has to pass this, whether a revote or a rewording begins it.
pub fn check_may_begin(db: State, next: RoundId, wording: Wording) {
  if next.round > max_rounds {
    fail calls.invalid("A task has up to {max_rounds} rounds. To go on, add it as a new task.")
  }

  if not db.may_vote_on(next.team_id, next.task, wording) {
    fail calls.invalid(
      "The cards on those words were far apart. First hear both ends, under Earlier rounds."
    )
  }
}
