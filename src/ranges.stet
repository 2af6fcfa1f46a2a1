// A rough range for a task that has no size yet. Like a size, it's read from the reveals.
import ../share/scale { Scale, Step }
import ./rows { Reveal }
import ./state { State }
import ./words

// The lowest and the highest size that were played in one round.
pub data Range { low: Step, high: Step }

// The range of the task's latest round that had a size. Face-down cards are secret, and those on
// other wording never count, so neither gives one.
pub fn latest(db: State, team_id: Text, number: Int) -> Range? {
  spec rounds = db.tasks.row((team_id, number))?.round else 0

  claim (result is none) == every round in 1..=rounds { not counts(db, team_id, number, round) }

  // Both ends were really played in one round that counts, and no later round does.
  claim if result is some(found) {
    any round in 1..=rounds {
      counts(db, team_id, number, round)
        and db.reveals.row((team_id, number, round)) is some(source)
        and are_ends(source, found)
        and every later in round + 1..=rounds { not counts(db, team_id, number, later) }
    }
  }

  task = try db.tasks.get((team_id, number))
  for round in reverse 1..=task.round {
    revealed = db.reveals.get((team_id, number, round)) else continue
    range = ends(revealed) else continue
    if words.read_the_same(revealed.wording, task.wording) { return range }
  }

  none
}

// Whether this round was revealed on the words that the task has now, and someone played a size.
spec fn counts(db: State, team_id: Text, number: Int, round: Int) -> Bool {
  db.tasks.row((team_id, number)) is some(task)
    and db.reveals.row((team_id, number, round)) is some(revealed)
    and words.read_the_same(revealed.wording, task.wording)
    and any vote in revealed.votes { vote.card is :size(_) }
}

spec fn are_ends(revealed: Reveal, range: Range) -> Bool {
  Range { low, high } = range
  revealed.has_size(low) and revealed.has_size(high) and revealed.is_within(low, high)
}

fn ends(revealed: Reveal) -> Range? {
  claim (result is not none) == any vote in revealed.votes { vote.card is :size(_) }
  claim if result is some(range) { are_ends(revealed, range) }

  steps = revealed.votes.filter_map(vote => vote.card.step())
  Range { low: try steps.min(), high: try steps.max() }
}

// How many points some tasks may add, at the least and at the most.
pub data Total { tasks: Int, low: Int, high: Int }

pub fn total(scale: Scale, ranges: [Range]) -> Total? {
  if ranges.is_empty() { return none }
  Total {
    tasks: ranges.size,
    low: ranges.sum(range => Int(scale.points(range.low))),
    high: ranges.sum(range => Int(scale.points(range.high))),
  }
}
