// What one person is shown of a task.
import calls
import server/backend { User }
import ../share/cards { Card, Verdict }
import ../share/scale { step_count }
import ./access { Viewer }
import ./account
import ./membership
import ./rows { Wording }
import ./state { CardKey, State }
import ./words

pub type Explanation = rows.Explanation
pub type Difference = words.Difference

// Names one round of a task. A page sends this back with what its user does, so that nothing that
// was meant for one round can land in a later one.
pub data RoundId { team_id: Text, task: Int, round: Int }

pub fn RoundId.key(self) -> (Text, Int, Int) { (@team_id, @task, @round) }

pub fn RoundId.card_key(self, player_id: Str) -> CardKey { (@team_id, @task, @round, player_id) }

// Someone who has played, or is waited for. Others learn no more of their card until the reveal.
pub data Seat { key id: Text, name: Text, is_watching: Bool, has_played: Bool }

pub data ShownVote {
  key player_id: Text,
  name: Text,
  card: Card,
  is_mine: Bool,
  explanation: Explanation?,
}

pub data Revealed {
  key round: Int,
  wording: Wording,
  difference: Difference,  // From the task's present wording.
  votes: List<ShownVote>,
  verdict: Verdict,
  may_revote: Bool,
}

pub data TaskView {
  id: RoundId,
  wording: Wording,
  is_queued: Bool,
  was_reworded: Bool,
  seats: List<Seat>,
  my_card: Card?,
  revealed: Revealed?,      // This is none while the cards are face down.
  earlier: List<Revealed>,  // The latest comes first.
}

// With no number, this gives the task that's on the table. It's none if there's no such task.
export query task(user: User, db: State, team_id: Text, number: Int?) -> TaskView? {
  claim if succeeds { db.members.has((team_id, user.id)) }

  // The round that a page sends back is the one whose wording it was given.
  claim if succeeds and result is some(view) {
    db.tasks.row((view.id.team_id, view.id.task)) is some(row)
      and row.round == view.id.round
      and row.wording == view.wording
  }

  viewer = access.viewer(db, user, team_id)
  shown = number else try viewer.team.on_table
  saved = try db.tasks.get((team_id, shown))
  id = RoundId { team_id, task: shown, round: saved.round }
  TaskView {
    id,
    wording: saved.wording,
    is_queued: viewer.team.queue.has(shown),
    was_reworded: saved.was_reworded,
    seats: seats(db, viewer, id),
    my_card: db.own_card(user, id.card_key(user.id)),
    revealed: revealed(db, viewer, id, saved.wording),
    earlier: earlier_rounds(db, viewer, id, saved.wording),
  }
}

fn seats(db: State, viewer: Viewer, id: RoundId) -> List<Seat> {
  everyone = membership.teammates(db, viewer).map(person => Seat {
    id: person.id,
    name: person.name,
    is_watching: person.is_watching,
    has_played: db.has_card(id.card_key(person.id)),
  })

  everyone.filter(seat => seat.has_played or not seat.is_watching)
}

fn revealed(db: State, viewer: Viewer, id: RoundId, today: Wording) -> Revealed? {
  saved = try db.reveals.get(id.key())
  votes = saved.votes.sorted_by(vote => vote.card.step() else step_count).map(vote => ShownVote {
    player_id: vote.player_id,
    name: account.name_of(db, vote.player_id),
    card: vote.card,
    is_mine: vote.player_id == viewer.id,
    explanation: db.explanations.get(id.card_key(vote.player_id)),
  })

  Revealed {
    round: id.round,
    wording: saved.wording,
    difference: words.difference(saved.wording, today),
    votes,
    verdict: saved.verdict(),
    may_revote: db.may_revote(id.team_id, id.task, id.round),
  }
}

fn earlier_rounds(db: State, viewer: Viewer, id: RoundId, today: Wording) -> List<Revealed> {
  keys = db.reveals.all().under((id.team_id, id.task)).keys().filter(key => key != id.key())
  keys.reversed()
    .filter_map(((_, _, round)) => revealed(db, viewer, RoundId { ..id, round }, today))
}
