// The button that finishes a sprint.
import calls
import icons { Icon }
import widgets/dialog
import ../../src/finishing
import ../../src/sprints { SprintView }
import ./sprint_figures { points_of }

pub view FinishButton(team_id: Text, sprint: SprintView) {
  // The question would leave out a tick that's still being saved.
  live is_marking = not Server.sprints.mark.pending.is_empty()

  action finish() {
    skip if running

    // allow(unchecked-edit): the marks change all through a sprint, and the question states them.
    seen = calls.Seen.of(sprint.tasks)
    (number, detail) = (sprint.number, consequences(sprint))
    question: Text = "Finish Sprint {number}?"
    if await dialog.confirm(question, detail: detail, accept: "Finish it", is_destructive: true) {
      await Server.finishing.finish(team_id, number, seen)
    }
  }

  <button class="primary" disabled={@is_marking} on.click={finish()}>
    <Icon name={icons.check}/>
    "Finish the sprint…"
  </button>
}

fn consequences(sprint: SprintView) -> Text {
  points = points_of(sprint)
  done = sprint.tasks.count(it => it.is_done)
  rest = sprint.tasks.size - done
  staying = "{tally(done, points.done)} {if done == 1 { "is" } else { "are" }} done"
  leaving = "{tally(rest, points.to_do)} {if rest == 1 { "goes" } else { "go" }} back to the queue"
  "{staying}, and {leaving}. This can't be undone."
}

fn tally(tasks: Int, points: Int) -> Text {
  "{tasks.with_noun("task", "tasks")} of {points.with_noun("point", "points")}"
}
