// A rough range for a task that has no size yet. Like a size, it's read from the reveals.
import ../share/scale { Scale, Step }
import ./rows { Reveal }
import ./state { State }

// The lowest and the highest size that were played in one round.
pub data Range { low: Step, high: Step }

// The range of the task's latest round that had a size. Face-down cards are secret, and those on
// other wording never count, so neither gives one.
pub fn latest(db: State, team_id: Text, number: Int) -> Range? {
  task = try db.tasks.get((team_id, number))
  for round in reverse 1..=task.round {
    revealed = db.reveals.get((team_id, number, round)) else continue
    range = ends(revealed) else continue

    // The words are usually identical, which is far quicker to tell.
    if revealed.wording == task.wording or revealed.wording.reads_as(task.wording) { return range }
  }

  none
}

fn ends(revealed: Reveal) -> Range? {
  steps = revealed.votes.filter_map(vote => vote.card.step())
  Range { low: try steps.min(), high: try steps.max() }
}

// How many points some tasks may add, at the least and at the most.
pub data Total { tasks: Int, low: Int, high: Int }

pub fn total(scale: Scale, ranges: [Range]) -> Total? {
  if ranges.is_empty() { return none }
  Total {
    tasks: ranges.size,
    low: ranges.sum(range => Int(scale.points(range.low))),
    high: ranges.sum(range => Int(scale.points(range.high))),
  }
}
