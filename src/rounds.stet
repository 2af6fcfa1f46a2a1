// Playing a round.
import calls { Seen }
import server/backend { User }
import server/private_rows { Private }
import ../share/cards { Card }
import ./access { Viewer }
import ./room { RoundId }
import ./rows { Task }
import ./state { State }

// Returns the task, unless it has moved on from the round that the caller was looking at.
fn task_in_round(db: State, viewer: Viewer, id: RoundId) -> Task {
  task = access.queued_task(db, viewer, id.task)
  if task.round == id.round { return task }
  if task.was_reworded {
    fail calls.invalid("The task has been reworded, so that didn't count. Please read it again.")
  }

  fail calls.invalid("The task has begun a new round, so that didn't count. Please look again.")
}

// A second card takes the place of the first, and none takes it back.
export mutation play(user: User, edit db: State, seen: Seen<RoundId>, card: Card?) {
  id = seen.value
  task = task_in_round(db, access.player(db, user, id.team_id), id)
  seen.check_unchanged(RoundId { ..id, round: task.round })
  match card {
    some(played) => db.cards.put(id.card_key(user.id), Private(user.id, played))
    none => db.cards.remove(id.card_key(user.id))
  }
}
