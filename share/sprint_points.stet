// A sprint's points. The server and the page both add them up here.

// What one of a sprint's tasks counts for.
pub data Counted { points: Int, is_done: Bool, is_extra: Bool }

// Each task is either planned or extra, and either done or still to do.
pub data SprintPoints { planned: Int, extra: Int, done: Int, to_do: Int }

pub fn SprintPoints.total(self) -> Int { @planned + @extra }

pub fn add_up(tasks: [Counted]) -> SprintPoints {
  SprintPoints {
    planned: tasks.sum(task => if task.is_extra { 0 } else { task.points }),
    extra: tasks.sum(task => if task.is_extra { task.points } else { 0 }),
    done: tasks.sum(task => if task.is_done { task.points } else { 0 }),
    to_do: tasks.sum(task => if task.is_done { 0 } else { task.points }),
  }
}

expect add_up([]) == SprintPoints { planned: 0, extra: 0, done: 0, to_do: 0 }

expect add_up([
  Counted { points: 1, is_done: false, is_extra: false },
  Counted { points: 2, is_done: true, is_extra: false },
  Counted { points: 4, is_done: false, is_extra: true },
  Counted { points: 8, is_done: true, is_extra: true },
]) == SprintPoints { planned: 3, extra: 12, done: 10, to_do: 5 }
