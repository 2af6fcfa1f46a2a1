// Finishing a sprint, which records it for good and carries over what isn't done.
import calls { Seen }
import server/backend { Tx, User }
import ./access
import ./places
import ./rows { Record, Sprint, Team, max_queue_size }
import ./sprints { PlannedTask }
import ./standings
import ./state { State }

// `seen` has the tasks and marks that the facilitator was asked about.
export mutation finish(
  user: User,
  edit db: State,
  edit tx: Tx,
  team_id: Text,
  sprint_number: Int,
  seen: Seen<List<PlannedTask>>,
) {
  // The record has the tasks and marks that the facilitator saw.
  claim if succeeds {
    db.teams.row(team_id) is some(team)
      and db.records.row((team_id, sprint_number)) is some(kept)
      and sprints.as_shown(team.scale, kept.tasks) == seen.value
  }

  // What isn't done goes to the top of the queue, in order, and keeps its size and rounds.
  claim if succeeds {
    (old db).open_sprint(team_id, sprint_number) is some(was)
      and (old db).teams.row(team_id) is some(earlier)
      and db.teams.row(team_id) is some(team)
      and team.queue == was.tasks.filter(task => not was.done.has(task)) + earlier.queue
      and team.queue.size <= 200
      and team.capacity == earlier.capacity
  }

  claim identical(db.tasks, (old db).tasks) and identical(db.reveals, (old db).reveals)
  claim if succeeds and places.are_sound(old db) { places.all_sprints_fit(db) }
  claim if succeeds and places.all_placed_once(old db) { places.all_placed_once(db) }
  claim if succeeds and places.all_finished_hold_done(old db) { places.all_finished_hold_done(db) }

  viewer = access.facilitator(db, user, team_id)
  sprint = access.open_sprint(db, viewer, sprint_number)
  record = Record { finished_at: tx.now, tasks: standings.of_open(db, viewer, sprint) }
  seen.check_unchanged(
    sprints.as_shown(viewer.team.scale, record.tasks),
    message: "The sprint's tasks or marks have changed. Please look again.",
  )

  carried = sprint.tasks.filter(task => not sprint.done.has(task))
  too_many = viewer.team.queue.size + carried.size - max_queue_size
  if too_many > 0 {
    excess = too_many.with_noun("task", "tasks")
    fail calls.invalid("That's {excess} too many for the queue, which holds {max_queue_size}.")
  }

  key = (team_id, sprint_number)
  db.teams.put(team_id, Team { ..viewer.team, queue: carried + viewer.team.queue })
  db.sprints.put(key, sprint.without(carried))
  proof record_has_done(sprint, record, carried)
  db.records.insert(key, record)
  for task in carried { db.carried_from.put((team_id, task), sprint_number) }
  prove if places.all_placed_once(old db) { places.all_placed_once(db) } by {
    prove every number: Int {
      sprint.without(carried).tasks.count(it => it == number) + carried.count(it => it == number)
        == sprint.tasks.count(it => it == number)
    }

    places.moving_keeps_one_place(old db, db, key)
  }

  prove if places.are_sound(old db) { places.all_sprints_fit(db) } by {
    places.fewer_still_fit(old db, team_id, sprint, carried)
    places.sprints_still_fit(old db, db)
  }
}

// The tasks that a record calls done are the ones that weren't carried over.
proof fn record_has_done(sprint: Sprint, record: Record, carried: [Int]) {
  require record.tasks.map(task => task.number) == sprint.tasks
  require every task in record.tasks { task.is_done == not carried.has(task.number) }
  claim record.done() == sprint.without(carried).tasks
}
