// Pulling more work into a sprint that has begun.
import calls { Seen }
import server/backend { User }
import ../share/scale { Step }
import ./access { Viewer }
import ./places
import ./queue
import ./rules
import ./rows { Sprint, Wording, max_sprint_size }
import ./standings
import ./state { State }

// A settled task in the queue.
pub data Candidate { key number: Int, wording: Wording, size: Step }

export query candidates(user: User, db: State, team_id: Text) -> List<Candidate> {
  claim if succeeds { db.members.has((team_id, user.id)) }

  viewer = access.facilitator(db, user, team_id)
  viewer.team.queue.filter_map(number => Candidate {
    number,
    size: try db.size_of(team_id, number),
    wording: access.task(db, viewer, number).wording,
  })
}

export mutation pull_in(
  user: User,
  edit db: State,
  team_id: Text,
  sprint_number: Int,
  seen: Seen<Candidate>,
) {
  spec wanted = seen.value
  spec is_as_seen = (old db).teams.row(team_id)?.queue.has(wanted.number) == true
    and (old db).tasks.row((team_id, wanted.number))?.wording == wanted.wording
    and (old db).size_of(team_id, wanted.number) == wanted.size
  spec has_room = (old db).open_sprint(team_id, sprint_number) is some(was)
    and was.tasks.size < 200
    and points_to_do(old db, team_id, was) + places.points(old db, team_id, wanted.number)
      <= was.capacity

  claim succeeds == (rules.facilitates(old db, user.id, team_id) and is_as_seen and has_room)
  claim if succeeds and (old db).open_sprint(team_id, sprint_number) is some(was) {
    db.open_sprint(team_id, sprint_number)?.tasks == was.tasks + [wanted.number]
  }

  claim if succeeds and places.are_sound(old db) { places.all_sprints_fit(db) }
  claim if succeeds and places.all_placed_once(old db) { places.all_placed_once(db) }
  claim if succeeds and places.all_placed_once(old db) { rules.extras_came_later(old db, db) }

  number = seen.value.number
  viewer = access.facilitator(db, user, team_id)
  var sprint = access.open_sprint(db, viewer, sprint_number)
  wording = access.queued_task(db, viewer, number).wording
  size = db.size_of(team_id, number) else fail calls.invalid("That task has no size yet.")
  seen.check_unchanged(
    Candidate { number, wording, size },
    message: "That task's wording or size has changed. Please look again.",
  )

  if sprint.tasks.size >= max_sprint_size {
    fail calls.invalid("A sprint holds up to {max_sprint_size} tasks.")
  }

  to_do = points_left(db, viewer, sprint) + viewer.team.scale.points(size)
  if to_do > sprint.capacity {
    fail calls.invalid(
      "That would leave {to_do} points to do, and the sprint's capacity is {sprint.capacity}."
    )
  }

  spec earlier = sprint
  sprint.tasks.push(number)
  sprint.extras.push(number)
  db.sprints.put((team_id, sprint_number), sprint)
  db.teams.put(team_id, queue.team_without(db, viewer, [number]))
  prove if places.all_placed_once(old db) {
    not earlier.tasks.has(number) and places.all_placed_once(db)
  } by {
    places.queued_is_unplanned(old db, team_id, number)
    places.moving_keeps_one_place(old db, db, (team_id, sprint_number))
  }

  prove if places.are_sound(old db) { places.all_sprints_fit(db) } by {
    places.extra_still_fits(old db, team_id, earlier, number)
    places.sprints_still_fit(old db, db)
  }
}

fn points_left(db: State, viewer: Viewer, sprint: Sprint) -> Int {
  claim if db.teams.row(viewer.team_id) == viewer.team {
    result == points_to_do(db, viewer.team_id, sprint)
  }

  standings.points(viewer.team.scale, standings.of_open(db, viewer, sprint)).to_do
}

spec fn points_to_do(db: State, team_id: Text, sprint: Sprint) -> Int {
  sprint.tasks.sum(task => if sprint.done.has(task) { 0 } else { places.points(db, team_id, task) })
}
