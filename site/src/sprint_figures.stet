// The points of the sprint that a screen shows.
import ../../share/sprint_points { Counted, SprintPoints }
import ../../src/sprints { SprintView }

pub fn points_of(sprint: SprintView) -> SprintPoints {
  sprint_points.add_up(sprint.tasks.map(task => Counted {
    points: task.points,
    is_done: task.is_done,
    is_extra: task.is_extra,
  }))
}
