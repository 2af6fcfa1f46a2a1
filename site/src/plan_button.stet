// The button that turns the tasks that fit into a sprint.
import calls
import icons { Icon }
import router
import widgets/dialog
import ../../src/queue { Queue }
import ../../src/sprints

pub view PlanButton(team_id: Text, queued: Queue) {
  live fitting = queued.entries.filter(entry => entry.fit is :fits)

  action plan() {
    skip if running

    // allow(unchecked-edit): what fits changes all through a meeting, and the question states it.
    seen = calls.Seen.of(@fitting)
    tasks = @fitting.size.with_noun("task", "tasks")
    question: Text =
      "Plan a sprint of {tasks} and {queued.points_used.with_noun("point", "points")}?"
    if await dialog.confirm(question, detail: consequences(queued), accept: "Plan it") {
      await Server.sprints.plan(team_id, seen)
      router.push("/teams/{team_id}/sprints")
    }
  }

  <button class="small end" disabled={@fitting.is_empty()} on.click={plan()}>
    <Icon name={icons.flag}/>
    "Plan a sprint…"
  </button>
}

fn consequences(queued: Queue) -> Text {
  last_fitting = queued.entries.find_last_where(entry => entry.fit is :fits) else 0
  passed_over = queued.entries[..last_fitting].count(entry => entry.fit is :unsized)
  var words = "The tasks that fit will leave the queue."
  if passed_over > 0 {
    words += " This passes over {passed_over.with_noun("task", "tasks")} with no size."
  }

  words
}
