// Playing a round.
import calls { Seen }
import server/backend { User }
import ../share/cards { Card }
import ./access { Viewer }
import ./room { RoundId }
import ./rows { Reveal, Task }
import ./state { State }

// Returns the task, unless it has moved on from the round that the caller was looking at.
pub fn task_as_seen(db: State, viewer: Viewer, seen: Seen<RoundId>) -> Task {
  claim if succeeds { result.round == seen.value.round }

  task = access.queued_task(db, viewer, seen.value.task)
  message = if task.was_reworded {
    "The task has been reworded, so that didn't count. Please read it again."
  } else {
    "The task has changed, so that didn't count. Please look at it again."
  }

  seen.check_unchanged(RoundId { ..seen.value, round: task.round }, message: message)
  task
}

fn check_face_down(db: State, id: RoundId) {
  if db.reveals.has(id.key()) { fail calls.invalid("The cards have already been revealed.") }
}

// A second card takes the place of the first, and none takes it back.
export mutation play(user: User, edit db: State, seen: Seen<RoundId>, card: Card?) {
  id = seen.value
  _ = task_as_seen(db, access.player(db, user, id.team_id), seen)
  check_face_down(db, id)
  match card {
    some(played) => db.put_card(id.card_key(user.id), played)
    none => db.remove_card(id.card_key(user.id))
  }
}

// This is the only code that may read other people's cards, as main.stet claims.
export mutation reveal_cards(user: User, edit db: State, seen: Seen<RoundId>) {
  id = seen.value
  task = task_as_seen(db, access.facilitator(db, user, id.team_id), seen)
  check_face_down(db, id)
  votes = db.turn_over(id.key())
  if votes.is_empty() { fail calls.invalid("Nobody has played a card yet.") }
  db.reveals.insert(id.key(), Reveal { wording: task.wording, votes })
}
