// All that can be done with a face-down card. There are only eight cards, so code that held a
// wrapped one could find it by `==`. The table is therefore private, and no row leaves this module.
part of state

// A team, a task, a round and a player.
pub type CardKey = (Text, Int, Int, Text)

// ## What anyone may know

pub fn State.has_card(self, key: CardKey) -> Bool { @cards.has(key) }

pub fn State.cards_played(self, team_id: Str, number: Int, round: Int) -> Int {
  @cards.count_under((team_id, number, round))
}

// ## Looking at cards
// main.stet says who may call these.

// Returns none if the card is someone else's, whatever the user's role is.
pub fn State.own_card(self, user: User, key: CardKey) -> Card? {
  claim (result is not none) == (@cards.row(key)?.owner == user.id)

  hidden = try @cards.get(key)
  hidden.read(private_rows.read_as(user.id))
}

// Takes a round's cards off the table, and returns them face up.
pub fn State.turn_over(edit self, round_key: (Text, Int, Int)) -> List<Vote> {
  votes = @cards.all().under(round_key).values().map(hidden => Vote {
    player_id: hidden.owner,
    card: hidden.read(private_rows.read_as(hidden.owner)) else never,
  })

  _ = @cards.remove_range(:under(round_key))
  votes
}

// ## Playing cards, and throwing them away

pub fn State.put_card(edit self, key: CardKey, card: Card) {
  claim @has_card(key)

  // Swapping one card for another changes no count.
  claim if (old self).has_card(key) {
    every round: (Text, Int, Int) {
      @cards.count_in(:under(round)) == (old self).cards.count_in(:under(round))
    }
  }

  @cards.put(key, Private(key.3, card))
}

pub spec fn State.has_same_cards_except(self, other: State, key: CardKey) -> Bool {
  @cards.differs_only_at(other.cards, key)
}

pub fn State.remove_card(edit self, key: CardKey) { @cards.remove(key) }

pub fn State.remove_task_cards(edit self, team_id: Str, number: Int) {
  _ = @cards.remove_range(:under((team_id, number)))
}

pub fn State.remove_team_cards(edit self, team_id: Str) { _ = @cards.remove_range(:under(team_id)) }

pub fn State.remove_player_cards(edit self, team_id: Str, person_id: Str) {
  claim every key: CardKey {
    is_theirs = key.0 == team_id and key.3 == person_id
    identical(@cards.row(key), if is_theirs { none } else { (old self).cards.row(key) })
  }

  keys = @cards.keys_in(:under(team_id))
  for done, key in keys {
    invariant every i in 0..done { keys[i].3 != person_id or not @cards.has(keys[i]) }
    invariant every other: CardKey {
      identical(@cards.row(other), (old self).cards.row(other))
        or (other.0 == team_id and other.3 == person_id and not @cards.has(other))
    }

    if key.3 == person_id { @cards.remove(key) }
  }
}

// ## Rules
// These are like those in rules.stet.

fn cards_are_own(before: State, after: State, actor: Str) -> Bool {
  after.cards.all_changes(before.cards, (key, _, new_card) => {
    (team_id, _, _, player) = key
    if new_card is some(card) {
      player == actor
        and card.owner == actor
        and before.members.get((team_id, actor))?.is_watching == false
    } else {
      player == actor
        or (rules.facilitates(before, actor, team_id) and is_spent(before, after, key))
    }
  })
}

// Whether this change accounts for taking away someone else's card.
fn is_spent(before: State, after: State, key: CardKey) -> Bool {
  (team_id, number, round, player) = key
  task = after.tasks.get((team_id, number)) else return true
  is_reworded = before.tasks.get((team_id, number))?.wording != task.wording
  is_revealed = after.reveals.has((team_id, number, round))
  is_reworded or is_revealed or not after.members.has((team_id, player))
}

// The rule above lets people remove their own cards, so it doesn't cover their own switch.
fn watching_keeps_cards(before: State, after: State) -> Bool {
  after.members.all_changes(before.members, (_, old_member, new_member) => {
    (some(was), some(now)) = (old_member, new_member) else return true
    was.is_watching == now.is_watching or after.cards.all_changes(before.cards, (_, _, _) => false)
  })
}

fn cards_go_in_open_round(before: State, after: State) -> Bool {
  after.cards.all_changes(before.cards, ((team_id, number, round, _), _, card) => {
    card is none
      or (before.tasks.get((team_id, number))?.round == round
        and not before.reveals.has((team_id, number, round)))
  })
}

fn reveal_is_exact(before: State, after: State) -> Bool {
  after.reveals.all_changes(before.reveals, (key, _, new_reveal) => {
    votes = new_reveal?.votes else return true
    played = before.cards.all().under(key).values()
    played.map(hidden => hidden.owner) == votes.map(vote => vote.player_id)
      and played.map(hidden => copy hidden.read(private_rows.read_as(hidden.owner)))
        == votes.map(vote => some(vote.card))
  })
}

// No card is left behind by a rewording, a reveal, a removal, or someone who leaves.
spec fn State.has_only_live_cards(self) -> Bool {
  every key: CardKey {
    if @cards.row(key) is some(card) {
      (team_id, number, round, player) = key
      card.owner == player
        and @members.has((team_id, player))
        and @tasks.row((team_id, number))?.round == round
        and not @reveals.has((team_id, number, round))
    }
  }
}
