// A rough range for a task that has no size yet. Like a size, it's read from the reveals.
import ../share/scale { Step }
import ./rows { Reveal }
import ./state { State }

// The lowest and the highest size that were played in one round.
pub data Range { low: Step, high: Step }

// The range of the task's latest round that had a size. Face-down cards are secret, and those on
// other wording never count, so neither gives one.
pub fn latest(db: State, team_id: Text, number: Int) -> Range? {
  task = try db.tasks.get((team_id, number))
  for round in reverse 1..=task.round {
    revealed = db.reveals.get((team_id, number, round)) else continue
    range = ends(revealed) else continue
    if revealed.wording.reads_as(task.wording) { return range }
  }

  none
}

fn ends(revealed: Reveal) -> Range? {
  steps = revealed.votes.filter_map(vote => vote.card.step())
  Range { low: try steps.min(), high: try steps.max() }
}
