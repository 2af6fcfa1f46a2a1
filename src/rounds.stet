// Playing a round.
import calls { Seen }
import server/backend { User }
import ../share/cards { Card }
import ./access { Viewer }
import ./room { RoundId }
import ./rows { Reveal, Task }
import ./state { State }

// Returns the task, unless it has moved on from the round that the caller was looking at.
pub fn task_as_seen(db: State, viewer: Viewer, seen: Seen<RoundId>) -> Task {
  claim if succeeds { result.round == seen.value.round }

  task = access.queued_task(db, viewer, seen.value.task)
  message = if task.was_reworded {
    "The task has been reworded, so that didn't count. Please read it again."
  } else {
    "The task has changed, so that didn't count. Please look at it again."
  }

  seen.check_unchanged(RoundId { ..seen.value, round: task.round }, message: message)
  task
}

fn check_face_down(db: State, id: RoundId) {
  if db.reveals.has(id.key()) { fail calls.invalid("The cards have already been revealed.") }
}

// A second card takes the place of the first, and none takes it back, as even a watcher may.
export mutation play(user: User, edit db: State, seen: Seen<RoundId>, card: Card?) {
  spec sent_for = seen.value
  spec is_present_round =
    (old db).tasks.row((sent_for.team_id, sent_for.task))?.round == sent_for.round
  spec may_play = (old db).members.row((sent_for.team_id, user.id)) is some(member)
    and (card is none or not member.is_watching)
  spec is_open = (old db).teams.row(sent_for.team_id)?.queue.has(sent_for.task) == true
    and not (old db).reveals.has(sent_for.key())

  // A card that was sent for an earlier round is refused, and a fair one never is.
  claim succeeds == (is_present_round and may_play and is_open)

  // It's saved as it was sent, in the round that it was sent for, and nowhere else.
  claim if succeeds { db.own_card(user, sent_for.card_key(user.id)) == card }
  claim db.has_same_cards_except(old db, sent_for.card_key(user.id))
  claim identical(db.tasks, (old db).tasks)

  id = seen.value
  viewer = access.viewer(db, user, id.team_id)
  if card is not none { viewer.check_plays() }
  _ = task_as_seen(db, viewer, seen)
  check_face_down(db, id)
  match card {
    some(played) => db.put_card(id.card_key(user.id), played)
    none => db.remove_card(id.card_key(user.id))
  }
}

// This is the only export that may read other people's cards, as main.stet claims. `without` has
// the players whose cards the facilitator has agreed not to wait for.
export mutation reveal_cards(user: User, edit db: State, seen: Seen<RoundId>, without: List<Text>) {
  // The round that the facilitator saw is revealed, and no other.
  claim if succeeds {
    db.reveals.has(seen.value.key())
      and db.reveals.differs_only_at((old db).reveals, seen.value.key())
  }

  // Nobody is left out unless the facilitator agreed to it.
  claim if succeeds {
    every key: (Text, Text) {
      if key.0 == seen.value.team_id and (old db).members.row(key)?.is_watching == false {
        (old db).has_card(seen.value.card_key(key.1)) or without.has(key.1)
      }
    }
  }

  id = seen.value
  task = task_as_seen(db, access.facilitator(db, user, id.team_id), seen)
  check_face_down(db, id)
  check_all_have_played(db, id, Set.of(without))
  votes = db.turn_over(id.key())
  if votes.is_empty() { fail calls.invalid("Nobody has played a card yet.") }
  db.reveals.insert(id.key(), Reveal { wording: task.wording, votes })
}

// Since the facilitator looked, someone may have taken back their card, or begun to play.
fn check_all_have_played(db: State, id: RoundId, let_off: Set<Text>) {
  is_waiting = db.members.keys_in(:under(id.team_id)).any(key => {
    db.members.get(key)?.is_watching == false
      and not db.has_card(id.card_key(key.1))
      and not let_off.has(key.1)
  })

  if is_waiting {
    fail calls.invalid("Someone else is still to play. Please look again.")
  }
}
