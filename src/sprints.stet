// Taking the tasks that fit out of the queue, as the plan for two weeks, and marking them done.
import calls { Seen }
import fields
import server/backend { Tx, User }
import ../share/scale { Scale }
import ../share/sprint_points { SprintPoints }
import ./access { Viewer }
import ./places
import ./queue { Entry }
import ./rows { Sprint, Standing }
import ./standings
import ./state { State }

pub data PlannedTask {
  key number: Int,
  title: Text,
  size: Text,
  points: Int,
  is_done: Bool,
  is_extra: Bool,
}

pub PlannedTask is fields.Fields

// `earlier` and `later` are the numbers of the sprints on either side.
pub data SprintView {
  number: Int,
  planned_at: Moment,
  finished_at: Moment?,
  capacity: Int,
  tasks: List<PlannedTask>,
  earlier: Int?,
  later: Int?,
}

// Gives the latest sprint, unless `number` is another's.
export query show(user: User, db: State, team_id: Text, number: Int?) -> SprintView? {
  claim if succeeds { db.members.has((team_id, user.id)) }

  // A finished sprint is shown from its record, whatever has become of its tasks.
  claim if succeeds
      and result is some(view)
      and db.records.row((team_id, view.number)) is some(kept) {
    view.finished_at == kept.finished_at
      and db.teams.row(team_id) is some(team)
      and view.tasks == as_shown(team.scale, kept.tasks)
  }

  viewer = access.viewer(db, user, team_id)
  numbers = sprint_numbers(db, viewer)
  shown = numbers.first_where(it => it == number) else try numbers.last()
  sprint = try db.sprints.get((team_id, shown))
  standing = standings.of(db, viewer, shown, sprint)
  SprintView {
    number: shown,
    planned_at: sprint.planned_at,
    finished_at: standing.finished_at,
    capacity: sprint.capacity,
    tasks: as_shown(viewer.team.scale, standing.tasks),
    earlier: numbers.last_where(it => it < shown),
    later: numbers.first_where(it => it > shown),
  }
}

// A sprint's points. `planned` leaves out the extras, and `done` includes them.
pub data Totals { key number: Int, is_finished: Bool, planned: Int, extra: Int, done: Int }

pub Totals is fields.Fields

// The newest comes first.
export query list(user: User, db: State, team_id: Text) -> List<Totals> {
  claim if succeeds { db.members.has((team_id, user.id)) }

  viewer = access.viewer(db, user, team_id)
  db.sprints.all().under(team_id).reversed().map(row => {
    number = row.key().1
    standing = standings.of(db, viewer, number, row.value())
    SprintPoints { planned, extra, done, .. } = standings.points(viewer.team.scale, standing.tasks)
    Totals { number, is_finished: standing.finished_at is not none, planned, extra, done }
  })
}

fn sprint_numbers(db: State, viewer: Viewer) -> List<Int> {
  db.sprints.all().under(viewer.team_id).keys().map(key => key.1)
}

pub fn as_shown(scale: Scale, tasks: [Standing]) -> List<PlannedTask> {
  tasks.map(task => PlannedTask {
    number: task.number,
    title: task.title,
    size: scale.label(task.size),
    points: scale.points(task.size),
    is_done: task.is_done,
    is_extra: task.is_extra,
  })
}

// `seen` has the tasks that fitted on the facilitator's screen, so no others can be planned.
export mutation plan(
  user: User,
  edit db: State,
  edit tx: Tx,
  team_id: Text,
  seen: Seen<List<Entry>>,
) {
  claim if succeeds {
    any number: Int {
      not (old db).sprints.has((team_id, number))
        and db.sprints.row((team_id, number))?.tasks == seen.value.map(entry => entry.number)
    }
  }

  claim if succeeds and places.are_sound(old db) { places.all_sprints_fit(db) }
  claim if succeeds and places.all_placed_once(old db) { places.all_placed_once(db) }

  viewer = access.facilitator(db, user, team_id)
  fitting = tasks_that_fit(db, viewer)
  seen.check_unchanged(fitting, message: "The tasks that fit have changed. Please look again.")
  if fitting.is_empty() { fail calls.invalid("No settled task fits the capacity yet.") }

  tasks = fitting.map(entry => entry.number)
  number = (sprint_numbers(db, viewer).last() else 0) + 1
  db.sprints.insert((team_id, number), Sprint {
    planned_at: tx.now,
    capacity: viewer.team.capacity,
    tasks,
  })

  db.teams.put(team_id, queue.team_without(db, viewer, tasks))
  prove if places.all_placed_once(old db) { places.all_placed_once(db) } by {
    places.moving_keeps_one_place(old db, db, (team_id, number))
  }

  prove if places.are_sound(old db) { places.all_sprints_fit(db) } by {
    places.sprints_still_fit(old db, db)
  }
}

fn tasks_that_fit(db: State, viewer: Viewer) -> List<Entry> {
  claim if db.teams.row(viewer.team_id) == viewer.team {
    places.is_plan(db, viewer.team_id, result.map(entry => entry.number), [], viewer.team.capacity)
  }

  claim every number: Int {
    result.map(entry => entry.number).count(it => it == number)
      <= viewer.team.queue.count(it => it == number)
  }

  queue.for_viewer(db, viewer).entries.filter(entry => entry.fit is :fits)
}

// Returns a task to the top of the queue, with its size.
export mutation put_back(user: User, edit db: State, team_id: Text, sprint_number: Int, task: Int) {
  claim if succeeds and places.are_sound(old db) { places.all_sprints_fit(db) }
  claim if succeeds and places.all_placed_once(old db) { places.all_placed_once(db) }

  viewer = access.facilitator(db, user, team_id)
  var team = copy viewer.team
  key = (team_id, sprint_number)
  sprint = access.open_sprint(db, viewer, sprint_number)
  check_holds(sprint, task)
  if sprint.done.has(task) {
    fail calls.invalid("That task is marked done, so it can't be put back.")
  }

  queue.check_room(team, 1)

  team.queue.insert(0, task)
  db.teams.put(team_id, team)
  rest = sprint.without([task])
  if rest.tasks.is_empty() { db.sprints.remove(key) } else { db.sprints.put(key, rest) }
  prove if places.all_placed_once(old db) { places.all_placed_once(db) } by {
    places.moving_keeps_one_place(old db, db, key)
  }

  prove if places.are_sound(old db) { places.all_sprints_fit(db) } by {
    places.fewer_still_fit(old db, team_id, sprint, [task])
    places.sprints_still_fit(old db, db)
  }
}

// Anyone in the team may mark a task done, or take any mark off.
export mutation mark(
  user: User,
  edit db: State,
  team_id: Text,
  sprint_number: Int,
  task: Int,
  is_done: Bool,
) {
  spec was = (old db).open_sprint(team_id, sprint_number)
  spec is_in_team = (old db).members.has((team_id, user.id)) and (old db).teams.has(team_id)

  // Neither a role nor the capacity ever stands in its way.
  claim succeeds == (is_in_team and was?.tasks.has(task) == true)
  claim if succeeds {
    every other: Int {
      db.open_sprint(team_id, sprint_number)?.done.has(other)
        == if other == task { some(is_done) } else { was?.done.has(other) }
    }
  }

  claim db.sprints.differs_only_at((old db).sprints, (team_id, sprint_number))

  var sprint = access.open_sprint(db, access.viewer(db, user, team_id), sprint_number)
  check_holds(sprint, task)
  sprint.done.retain(other => other != task)
  if is_done { sprint.done.push(task) }
  db.sprints.put((team_id, sprint_number), sprint)
}

fn check_holds(sprint: Sprint, task: Int) {
  if not sprint.tasks.has(task) { fail calls.invalid("That task is no longer in this sprint.") }
}
