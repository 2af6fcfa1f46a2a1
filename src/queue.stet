// A team's tasks in order of priority, and which of them is on the table.
import calls
import unicode
import server/backend { User }
import ../share/fit { Fit }
import ../share/scale { Points, Scale, Step }
import ./access { Viewer }
import ./ranges { Range, Total }
import ./rows { Capacity, Task, Team, Title, Wording, max_queue_size }
import ./state { State }

pub data Entry {
  key number: Int,
  title: Text,
  size: Step?,
  points: Points?,
  range: Range? = none,  // Only a task with no size has one.
  fit: Fit,
  is_revealed: Bool,
  cards_played: Int,
  carried_from: Int?,  // The sprint that last carried it over.
}

pub data Queue {
  entries: List<Entry>,
  on_table: Int?,
  capacity: Capacity,
  points_used: Int,
  range_total: Total? = none,  // This is none if no entry has a range.
}

export query show(user: User, db: State, team_id: Text) -> Queue {
  claim if succeeds { db.members.has((team_id, user.id)) }

  // A settled task has no range, and any other has that of its latest round that counts.
  claim if succeeds {
    every entry in result.entries {
      if db.size_of(team_id, entry.number) is none {
        entry.range == ranges.latest(db, team_id, entry.number)
      } else {
        entry.range is none
      }
    }
  }

  // The total is exactly the sum of the ranges that are sent with it.
  claim if succeeds and db.teams.row(team_id) is some(team) {
    match result.range_total {
      none => every entry in result.entries { entry.range is none }
      some(total) => {
        total.tasks > 0
          and total.tasks == result.entries.count(entry => entry.range is not none)
          and total.low == result.entries.sum(entry => points_at(team.scale, entry.range?.low))
          and total.high == result.entries.sum(entry => points_at(team.scale, entry.range?.high))
      }
    }
  }

  viewer = access.viewer(db, user, team_id)
  with_ranges(db, viewer, for_viewer(db, viewer))
}

spec fn points_at(scale: Scale, end: Step?) -> Int {
  if end is some(step) { scale.points(step) } else { 0 }
}

fn with_ranges(db: State, viewer: Viewer, queued: Queue) -> Queue {
  // A range never gives a task a size, or changes what fits.
  claim result.entries.size == queued.entries.size
  claim every i, entry in result.entries {
    entry == Entry { ..queued.entries[i], range: entry.range }
  }

  claim result == Queue { ..queued, entries: result.entries, range_total: result.range_total }

  entries = queued.entries.map(entry => Entry {
    ..entry,
    range: if entry.size is none { ranges.latest(db, viewer.team_id, entry.number) } else { none },
  })

  range_total = ranges.total(viewer.team.scale, entries.filter_map(entry => entry.range))
  Queue { ..queued, entries, range_total }
}

// The queue without its ranges, which is all that planning sees.
pub fn for_viewer(db: State, viewer: Viewer) -> Queue {
  claim result.entries.map(entry => entry.number) == viewer.team.queue
  claim every entry in result.entries {
    entry.size == db.size_of(viewer.team_id, entry.number)
      and entry.points == entry.size.map(step => viewer.team.scale.points(step))
  }

  // A settled task fits just when there's room for it and for all those above it.
  claim every i, entry in result.entries {
    (entry.fit is :fits)
      == (entry.size is not none
        and result.entries[..i + 1].sum(above => Int(above.points else 0)) <= viewer.team.capacity)
  }

  // The tasks that are shown to fit never add up to more than the capacity.
  claim result.entries.sum(points_fitted) == result.points_used
  claim result.points_used <= viewer.team.capacity and result.capacity == viewer.team.capacity

  fitted(viewer.team, viewer.team.queue.map(number => unfitted_entry(db, viewer, number)))
}

spec fn points_fitted(entry: Entry) -> Int {
  if entry.fit is :fits { entry.points else 0 } else { 0 }
}

fn fitted(team: Team, unfitted: [Entry]) -> Queue {
  Team { on_table, capacity, .. } = team
  fitting = fit.fit(unfitted.map(entry => entry.points), capacity)
  entries = List.filled_by(unfitted.size, i => Entry { ..unfitted[i], fit: fitting.places[i] })
  Queue { entries, on_table, capacity, points_used: fitting.points_used }
}

fn unfitted_entry(db: State, viewer: Viewer, number: Int) -> Entry {
  task = db.tasks.get((viewer.team_id, number)) else panic("a queued task exists")
  size = db.size_of(viewer.team_id, number)
  Entry {
    number,
    title: task.wording.title,
    size,
    points: size.map(step => viewer.team.scale.points(step)),
    fit: :unsized,
    is_revealed: db.reveals.has((viewer.team_id, number, task.round)),
    cards_played: db.cards_played(viewer.team_id, number, task.round),
    carried_from: db.carried_from.get((viewer.team_id, number)),
  }
}

// Queues a task for each line. If the table is empty, the first of them goes on it.
export mutation add(user: User, edit db: State, team_id: Text, titles: Text) {
  var team = access.facilitator(db, user, team_id).team
  new_titles = read_titles(titles)
  check_room(team, new_titles.size)
  spec at_first = team
  for title in new_titles {
    invariant team.tasks_added >= at_first.tasks_added
    invariant every number: Int {
      team.queue.count(it => it == number)
        == at_first.queue.count(it => it == number)
          + if at_first.tasks_added < number <= team.tasks_added { 1 } else { 0 }
    }

    invariant every key: (Text, Int) {
      if key.0 == team_id and at_first.tasks_added < key.1 <= team.tasks_added {
        db.tasks.has(key) and not (old db).tasks.has(key)
      } else {
        identical(db.tasks.row(key), (old db).tasks.row(key))
      }
    }

    team.tasks_added += 1
    db.tasks.insert((team_id, team.tasks_added), Task { wording: Wording { title } })
    team.queue.push(team.tasks_added)
    if team.on_table is none { team.on_table = team.tasks_added }
  }

  db.teams.put(team_id, team)
}

fn read_titles(text: Str) -> List<Title> {
  var titles = List<Title>()
  for line in text.lines() {
    words = unicode.trim(line)
    if words.is_blank() { continue }
    titles.push(Title.of(words) else fail calls.invalid("Keep each title to 140 characters."))
  }

  if titles.is_empty() { fail calls.invalid("Enter a task's title.") }
  titles
}

pub fn check_room(team: Team, more_tasks: Size) {
  if team.queue.size + more_tasks > max_queue_size {
    fail calls.invalid("A queue holds up to {max_queue_size} tasks. Plan or remove some first.")
  }
}

// Puts a task just ahead of another, or at the end if `ahead_of` is none.
export mutation move(user: User, edit db: State, team_id: Text, number: Int, ahead_of: Int?) {
  viewer = access.facilitator(db, user, team_id)
  _ = access.queued_task(db, viewer, number)
  var queue = viewer.team.queue.filter(other => other != number)
  place = if ahead_of is some(next) {
    queue.find(next) else fail calls.invalid("The queue has just changed. Please try again.")
  } else {
    queue.size
  }

  queue.insert(place, number)
  db.teams.put(team_id, Team { ..viewer.team, queue })
}

export mutation put_on_table(user: User, edit db: State, team_id: Text, number: Int) {
  viewer = access.facilitator(db, user, team_id)
  _ = access.queued_task(db, viewer, number)
  db.teams.put(team_id, Team { ..viewer.team, on_table: number })
}

// The team as it is once these tasks have left its queue.
pub fn team_without(db: State, viewer: Viewer, leaving: [Int]) -> Team {
  claim every number: Int {
    result.queue.count(it => it == number)
      == if leaving.has(number) { 0 } else { viewer.team.queue.count(it => it == number) }
  }

  var team = copy viewer.team
  team.queue.retain(number => not leaving.has(number))
  if team.on_table is some(number) and leaving.has(number) {
    team.on_table = team.queue.first_where(next => db.size_of(viewer.team_id, next) is none)
  }

  team
}
