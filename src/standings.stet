// A sprint's tasks and their points, whether it's open or finished.
import ../share/scale { Scale }
import ../share/sprint_points { Counted, SprintPoints }
import ./access { Viewer }
import ./rows { Record, Sprint, Standing }
import ./state { State }

// `finished_at` is none while the sprint is open.
pub data Standings { finished_at: Moment?, tasks: List<Standing> }

// A finished sprint is read from its record, since its tasks may have changed or gone.
pub fn of(db: State, viewer: Viewer, number: Int, sprint: Sprint) -> Standings {
  record = db.records.get((viewer.team_id, number))
    else return Standings { finished_at: none, tasks: of_open(db, viewer, sprint) }
  Record { finished_at, tasks } = take record
  Standings { finished_at, tasks }
}

// An open sprint's tasks, as they stand now.
pub fn of_open(db: State, viewer: Viewer, sprint: Sprint) -> List<Standing> {
  sprint.tasks.map(number => Standing {
    number,
    title: db.tasks.get((viewer.team_id, number))?.wording.title
      else panic("a planned task exists"),
    size: db.size_of(viewer.team_id, number) else panic("a planned task keeps its size"),
    is_done: sprint.done.has(number),
    is_extra: sprint.extras.has(number),
  })
}

pub fn points(scale: Scale, tasks: [Standing]) -> SprintPoints {
  sprint_points.add_up(tasks.map(task => Counted {
    points: scale.points(task.size),
    is_done: task.is_done,
    is_extra: task.is_extra,
  }))
}
