// What one person is shown of a task.
import server/backend { User }
import ./access
import ./rows { Wording }
import ./state { State }

// Names one round of a task. A page sends this back with what its user does, so that nothing that
// was meant for one round can land in a later one.
pub data RoundId { team_id: Text, task: Int, round: Int }

pub data TaskView { id: RoundId, wording: Wording, is_queued: Bool }

// With no number, this gives the task that's on the table. It's none if there's no such task.
export query task(user: User, db: State, team_id: Text, number: Int?) -> TaskView? {
  viewer = access.viewer(db, user, team_id)
  shown = number else try viewer.team.on_table
  saved = try db.tasks.get((team_id, shown))
  id = RoundId { team_id, task: shown, round: saved.round }
  TaskView { id, wording: saved.wording, is_queued: viewer.team.queue.has(shown) }
}
