// Finishing a sprint, which records it for good and carries over what isn't done.
import calls { Seen }
import server/backend { Tx, User }
import ./access
import ./rows { Record, Team, max_queue_size }
import ./sprints { PlannedTask }
import ./state { State }

// `seen` has the tasks and marks that the facilitator was asked about.
export mutation finish(
  user: User,
  edit db: State,
  edit tx: Tx,
  team_id: Text,
  sprint_number: Int,
  seen: Seen<List<PlannedTask>>,
) {
  viewer = access.facilitator(db, user, team_id)
  sprint = access.open_sprint(db, viewer, sprint_number)
  record = Record { finished_at: tx.now, tasks: sprints.standings(db, viewer, sprint) }
  seen.check_unchanged(
    sprints.as_shown(viewer.team.scale, record.tasks),
    message: "The sprint's tasks or marks have changed. Please look again.",
  )

  carried = sprint.tasks.filter(task => not sprint.done.has(task))
  too_many = viewer.team.queue.size + carried.size - max_queue_size
  if too_many > 0 {
    excess = too_many.with_noun("task", "tasks")
    fail calls.invalid("That's {excess} too many for the queue, which holds {max_queue_size}.")
  }

  key = (team_id, sprint_number)
  db.teams.put(team_id, Team { ..viewer.team, queue: carried + viewer.team.queue })
  db.sprints.put(key, sprint.without(carried))
  db.records.insert(key, record)
  for task in carried { db.carried_from.put((team_id, task), sprint_number) }
}
