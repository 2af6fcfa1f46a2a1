// One task, and its rounds.
import router
import ../../src/queue { Queue }
import ../../src/room { TaskView }
import ../../src/teams { Summary }
import ./felt { FaceDownCards }
import ./hand { Hand }
import ./task_heading { TaskHeading }

pub view TaskPanel(team: Summary, queued: Queue, shown: TaskView) {
  <article class="stack" tabindex="-1">
    if queued.on_table != shown.id.task { <AwayFromTable team={team} shown={shown}/> }
    <TaskHeading shown={shown} may_edit={team.is_facilitator and shown.is_queued}/>
    <OpenRound team={team} shown={shown}/>
  </article>
}

view AwayFromTable(team: Summary, shown: TaskView) {
  <div class="away row">
    <p>"This task isn't on the table."</p>
    <a class="end" href="/teams/{team.id}">"Back to the table"</a>
    if team.is_facilitator and shown.is_queued {
      <button
        class="small"
        on.click={
          await Server.queue.put_on_table(team.id, shown.id.task)
          router.replace("/teams/{team.id}")
        }
      >
        "Put it on the table"
      </button>
    }
  </div>
}

view OpenRound(team: Summary, shown: TaskView) {
  if shown.was_reworded {
    <p class="alert warning">"This task was reworded, so the earlier cards no longer count."</p>
  }
  <FaceDownCards seats={shown.seats}></FaceDownCards>
  if team.is_watching {
    <p class="muted">
      "You're only watching. You can change that under "
      <a href="/teams/{team.id}/people">"your team's people"</a>
      "."
    </p>
  } else {
    <Hand team={team} shown={shown}/>
  }
}
