// Nothing calls these functions. Each one's proof shows that a query gives a user the same answer,
// or the same refusal, whichever card someone else has face down.
import server/backend { User }
import ../share/cards { Card }
import ./queue
import ./room
import ./state { CardKey, State }

pub fn task_hides_cards(
  edit db: State,
  user: User,
  team_id: Text,
  number: Int?,
  key: CardKey,
  other_card: Card,
) -> ProofOnly<Bool> fails nothing {
  claim result

  if not is_anothers_card(db, user, key) { return proof_only(true) }
  before = reply_to(() => room.task(user, db, team_id, number))
  spec was = db
  db.put_card(key, other_card)
  prove every other: CardKey { db.has_card(other) == was.has_card(other) }
  prove every other: CardKey {
    other.3 != user.id or db.own_card(user, other) == was.own_card(user, other)
  }

  after = reply_to(() => room.task(user, db, team_id, number))
  proof_only(identical(before, after))
}

pub fn queue_hides_cards(
  edit db: State,
  user: User,
  team_id: Text,
  key: CardKey,
  other_card: Card,
) -> ProofOnly<Bool> fails nothing {
  claim result

  if not is_anothers_card(db, user, key) { return proof_only(true) }
  before = reply_to(() => queue.show(user, db, team_id))
  spec was = db
  db.put_card(key, other_card)
  prove every number: Int {
    every round: Int {
      db.cards_played(team_id, number, round) == was.cards_played(team_id, number, round)
    }
  }

  after = reply_to(() => queue.show(user, db, team_id))
  proof_only(identical(before, after))
}

fn is_anothers_card(db: State, user: User, key: CardKey) -> Bool {
  (_, _, _, player_id) = key
  db.has_card(key) and player_id != user.id
}

type Reply<T, E> = shown(T) | refused(E)

fn reply_to<T, E>(ask: fn() -> T fails E) -> Reply<T, E> {
  :shown(ask() catch refusal { return :refused(refusal) })
}
