// The button that finishes a sprint.
import calls
import icons { Icon }
import widgets/dialog
import ../../src/finishing
import ../../src/sprints { PlannedTask, SprintView }

pub view FinishButton(team_id: Text, sprint: SprintView) {
  // The question would leave out a tick that's still being saved.
  live is_marking = not Server.sprints.mark.pending.is_empty()

  action finish() {
    skip if running

    // allow(unchecked-edit): the marks change all through a sprint, and the question states them.
    seen = calls.Seen.of(sprint.tasks)
    (number, detail) = (sprint.number, consequences(sprint.tasks))
    question: Text = "Finish Sprint {number}?"
    if await dialog.confirm(question, detail: detail, accept: "Finish it", is_destructive: true) {
      await Server.finishing.finish(team_id, number, seen)
    }
  }

  <button class="primary" disabled={@is_marking} on.click={finish()}>
    <Icon name={icons.check}/>
    "Finish the sprint…"
  </button>
}

fn consequences(tasks: [PlannedTask]) -> Text {
  (done, rest) = (tasks.filter(it => it.is_done), tasks.filter(it => not it.is_done))
  staying = "{tally(done)} {if done.size == 1 { "is" } else { "are" }} done"
  leaving = "{tally(rest)} {if rest.size == 1 { "goes" } else { "go" }} back to the queue"
  "{staying}, and {leaving}. This can't be undone."
}

fn tally(tasks: [PlannedTask]) -> Text {
  points = tasks.sum(it => it.points)
  "{tasks.size.with_noun("task", "tasks")} of {points.with_noun("point", "points")}"
}
