// Where a task may be: in its team's queue, or in one of its sprints. `State.invariants` checks
// these on every change, and on the rows that a release starts with.
import ./rows { Sprint }
import ./state { State }

pub fn each_task_has_one(before: State, after: State) -> Bool {
  var team_ids = Set<Text>()
  _ = after.teams.all_changes(before.teams, (team_id, was, now) => {
    if was?.queue != now?.queue { team_ids.add(team_id) }
    true
  })

  _ = after.tasks.all_changes(before.tasks, ((team_id, _), was, now) => {
    if was is none or now is none { team_ids.add(team_id) }
    true
  })

  _ = after.sprints.all_changes(before.sprints, ((team_id, _), was, now) => {
    if was?.tasks != now?.tasks { team_ids.add(team_id) }
    true
  })

  team_ids.all(team_id => lists_each_task_once(after, team_id))
}

fn lists_each_task_once(db: State, team_id: Str) -> Bool {
  queued = db.teams.get(team_id)?.queue else []
  planned = db.sprints.all().under(team_id).values().flat_map(sprint => sprint.tasks)
  (queued + planned).sorted() == db.tasks.keys_in(:under(team_id)).map(key => key.1)
}

// Only a queued task can change its size, so this needn't look at a sprint that hasn't changed.
pub fn sprints_fit(before: State, after: State) -> Bool {
  after.sprints.all_changes(before.sprints, (key, _, new_sprint) => {
    sprint = new_sprint else return true
    (not sprint.tasks.is_empty() or after.records.has(key)) and fits(after, key.0, sprint)
  })
}

fn fits(db: State, team_id: Str, sprint: Sprint) -> Bool {
  planned = sprint.tasks.filter(number => not sprint.extras.has(number))
  sprint.tasks.all(number => db.size_of(team_id, number) is not none)
    and planned.sum(number => points_of(db, team_id, number)) <= sprint.capacity
}

fn points_of(db: State, team_id: Str, number: Int) -> Int {
  (some(team), some(step)) = (db.teams.get(team_id), db.size_of(team_id, number)) else return 0
  team.scale.points(step)
}

pub fn finished_hold_done(before: State, after: State) -> Bool {
  after.records.all_changes(before.records, (key, _, _) => holds_done(after, key))
    and after.sprints.all_changes(before.sprints, (key, _, _) => holds_done(after, key))
}

fn holds_done(db: State, key: (Text, Int)) -> Bool {
  record = db.records.get(key) else return true
  db.sprints.get(key)?.tasks == record.done()
}

// ## For proofs
// These say the same of all the rows at once. `State.rules` proves that every change keeps them.

// Each task is listed once, in its team's queue or in one sprint.
pub spec fn all_placed_once(db: State) -> Bool {
  every key: (Text, Int) { is_placed_once(db, key.0, key.1) }
}

spec fn is_placed_once(db: State, team_id: Text, number: Int) -> Bool {
  queued = times_queued(db, team_id, number)
  if queued == if db.tasks.has((team_id, number)) { 1 } else { 0 } {
    every sprint: Int { times_planned(db, team_id, sprint, number) == 0 }
  } else {
    queued == 0 and any home: Int {
      times_planned(db, team_id, home, number) == 1 and every sprint: Int {
        sprint == home or times_planned(db, team_id, sprint, number) == 0
      }
    }
  }
}

spec fn times_queued(db: State, team_id: Text, number: Int) -> Int {
  team = db.teams.row(team_id) else return 0
  team.queue.count(it => it == number)
}

spec fn times_planned(db: State, team_id: Text, sprint: Int, number: Int) -> Int {
  planned = db.sprints.row((team_id, sprint)) else return 0
  planned.tasks.count(it => it == number)
}

pub spec fn are_sound(db: State) -> Bool { all_placed_once(db) and all_sprints_fit(db) }

pub spec fn all_sprints_fit(db: State) -> Bool {
  every key: (Text, Int) {
    if db.sprints.row(key) is some(sprint) {
      is_plan(db, key.0, sprint.tasks, sprint.extras, sprint.capacity)
    }
  }
}

pub spec fn is_plan(db: State, team_id: Text, tasks: [Int], extras: [Int], capacity: Int) -> Bool {
  db.teams.has(team_id)
    and (every number in tasks { db.size_of(team_id, number) is not none })
    and tasks.sum(number => if extras.has(number) { 0 } else { points(db, team_id, number) })
      <= capacity
}

pub spec fn points(db: State, team_id: Text, number: Int) -> Int {
  team = db.teams.row(team_id) else return 0
  size = db.size_of(team_id, number) else return 0
  team.scale.points(size)
}

pub spec fn all_finished_hold_done(db: State) -> Bool {
  every key: (Text, Int) {
    if db.records.row(key) is some(record) { db.sprints.row(key)?.tasks == record.done() }
  }
}

// No task's points are counted as done twice, in one record or in two. A task that's counted isn't
// in the queue or another sprint either, so it can't be done again.
pub proof fn done_counts_once(db: State, team_id: Text, number: Int, sprint: Int, other: Int) {
  require all_placed_once(db) and all_finished_hold_done(db)
  require sprint != other and times_done(db, team_id, sprint, number) > 0
  claim times_done(db, team_id, sprint, number) == 1 and times_done(db, team_id, other, number) == 0
  claim times_queued(db, team_id, number) == 0 and times_planned(db, team_id, other, number) == 0

  done_is_held(db, team_id, sprint, number)
  done_is_held(db, team_id, other, number)
}

proof fn done_is_held(db: State, team_id: Text, sprint: Int, number: Int) {
  require all_finished_hold_done(db)
  claim times_done(db, team_id, sprint, number) <= times_planned(db, team_id, sprint, number)
}

spec fn times_done(db: State, team_id: Text, sprint: Int, number: Int) -> Int {
  record = db.records.row((team_id, sprint)) else return 0
  record.tasks.count(task => task.is_done and task.number == number)
}

// Each task still has one place if one sprint gains just those that left its team's queue, and
// loses just those that joined it.
pub proof fn moving_keeps_one_place(before: State, after: State, sprint: (Text, Int)) {
  require all_placed_once(before) and identical(after.tasks, before.tasks)
  require after.sprints.differs_only_at(before.sprints, sprint)
  require every key: (Text, Int) {
    gained =
      times_planned(after, key.0, sprint.1, key.1) - times_planned(before, key.0, sprint.1, key.1)
    times_queued(after, key.0, key.1) + gained == times_queued(before, key.0, key.1)
  }

  claim all_placed_once(after)
}

// Each task still has one place if a team goes with all its tasks and sprints.
pub proof fn deleting_keeps_one_place(before: State, after: State, team_id: Text) {
  require all_placed_once(before)
  require not after.teams.has(team_id) and after.teams.differs_only_at(before.teams, team_id)
  require every key: (Text, Int) {
    after.tasks.has(key) == (key.0 != team_id and before.tasks.has(key))
      and identical(
        after.sprints.row(key),
        if key.0 == team_id { none } else { before.sprints.row(key) },
      )
  }

  claim all_placed_once(after)
}

// A sprint still fits if its list of tasks would have before, and none of their sizes has changed.
pub proof fn sprints_still_fit(before: State, after: State) {
  require every key: (Text, Int) {
    if after.sprints.row(key) is some(sprint) {
      is_plan(before, key.0, sprint.tasks, sprint.extras, sprint.capacity)
    }
  }

  require every key: (Text, Int) {
    if after.sprints.row(key) is some(sprint) {
      after.teams.row(key.0)?.scale == before.teams.row(key.0)?.scale
        and every number in sprint.tasks {
          after.size_of(key.0, number) == before.size_of(key.0, number)
        }
    }
  }

  claim all_sprints_fit(after)
}

// What happens to a queued task can't spoil a sprint.
pub proof fn sprints_ignore_queued(before: State, after: State, task: (Text, Int)) {
  require are_sound(before) and times_queued(before, task.0, task.1) > 0
  require identical(after.sprints, before.sprints)
  require every team_id: Text {
    after.teams.row(team_id)?.scale == before.teams.row(team_id)?.scale
  }

  require every key: (Text, Int) {
    key == task or identical(after.tasks.row(key), before.tasks.row(key))
  }

  require every key: (Text, Int, Int) {
    (key.0, key.1) == task or identical(after.reveals.row(key), before.reveals.row(key))
  }

  claim all_sprints_fit(after)

  queued_is_unplanned(before, task.0, task.1)
  prove every key: (Text, Int) {
    key == task or after.size_of(key.0, key.1) == before.size_of(key.0, key.1)
  }

  sprints_still_fit(before, after)
}

pub proof fn queued_is_unplanned(db: State, team_id: Text, number: Int) {
  require all_placed_once(db) and times_queued(db, team_id, number) > 0
  claim every key: (Text, Int) {
    if key.0 == team_id and db.sprints.row(key) is some(sprint) { not sprint.tasks.has(number) }
  }
}

// Fewer tasks still fit.
pub proof fn fewer_still_fit(db: State, team_id: Text, sprint: Sprint, leaving: [Int]) {
  spec rest = sprint.without(leaving)

  require is_plan(db, team_id, sprint.tasks, sprint.extras, sprint.capacity)

  claim is_plan(db, team_id, rest.tasks, rest.extras, rest.capacity)
}

// An extra takes up none of the capacity.
pub proof fn extra_still_fits(db: State, team_id: Text, sprint: Sprint, extra: Int) {
  require is_plan(db, team_id, sprint.tasks, sprint.extras, sprint.capacity)
  require db.size_of(team_id, extra) is not none
  claim is_plan(db, team_id, sprint.tasks + [extra], sprint.extras + [extra], sprint.capacity)
}
