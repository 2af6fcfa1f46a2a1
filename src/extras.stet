// Pulling more work into a sprint that has begun.
import calls { Seen }
import server/backend { User }
import ../share/scale { Step }
import ./access
import ./queue
import ./rows { Wording, max_sprint_size }
import ./sprints
import ./state { State }

// A settled task in the queue.
pub data Candidate { key number: Int, wording: Wording, size: Step }

export query candidates(user: User, db: State, team_id: Text) -> List<Candidate> {
  claim if succeeds { db.members.has((team_id, user.id)) }

  viewer = access.facilitator(db, user, team_id)
  viewer.team.queue.filter_map(number => Candidate {
    number,
    size: try db.size_of(team_id, number),
    wording: access.task(db, viewer, number).wording,
  })
}

export mutation pull_in(
  user: User,
  edit db: State,
  team_id: Text,
  sprint_number: Int,
  seen: Seen<Candidate>,
) {
  number = seen.value.number
  viewer = access.facilitator(db, user, team_id)
  var sprint = access.open_sprint(db, viewer, sprint_number)
  wording = access.queued_task(db, viewer, number).wording
  size = db.size_of(team_id, number) else fail calls.invalid("That task has no size yet.")
  seen.check_unchanged(
    Candidate { number, wording, size },
    message: "That task's wording or size has changed. Please look again.",
  )

  if sprint.tasks.size >= max_sprint_size {
    fail calls.invalid("A sprint holds up to {max_sprint_size} tasks.")
  }

  scale = viewer.team.scale
  not_done = sprints.standings(db, viewer, sprint).filter(task => not task.is_done)
  to_do = not_done.sum(task => Int(scale.points(task.size))) + scale.points(size)
  if to_do > sprint.capacity {
    fail calls.invalid(
      "That would leave {to_do} points to do, and the sprint's capacity is {sprint.capacity}."
    )
  }

  sprint.tasks.push(number)
  sprint.extras.push(number)
  db.sprints.put((team_id, sprint_number), sprint)
  db.teams.put(team_id, queue.team_without(db, viewer, [number]))
}
