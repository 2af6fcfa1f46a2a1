// The screen where a team estimates, with one task beside the queue.
import icons { Icon }
import ../../src/queue
import ../../src/room
import ../../src/takeover
import ../../src/teams { Summary }
import ../../src/velocity
import ./queue_panel { QueuePanel }
import ./sharing { SharingSwitch }
import ./task_panel { TaskPanel }
import ./team_layout { TeamLayout }

// With no `task` in the address, the screen follows whichever one is on the table.
view Room(team_id: Text, task: Int? = none) at "/teams/{team_id}" in TeamLayout {
  live team = await Server.teams.summary(team_id)
  live queued = await Server.queue.show(team_id)
  live pace = await Server.velocity.show(team_id)
  live shown = await Server.room.task(team_id, task)
  live is_stuck = await Server.takeover.is_offered(team_id)

  <main class="room">
    <div class="stack">
      if @is_stuck { <TakeoverOffer team_id={team_id}/> }
      if @shown is some(shown) {
        <TaskPanel key={shown.id.task} team={@team} queued={@queued} shown={shown}/>
      } else if task is not none {
        <div class="empty bare-table">
          <h1>"That task has been removed"</h1>
          <a href="/teams/{team_id}">"Back to the table"</a>
        </div>
      } else {
        <BareTable team={@team}/>
      }
      <SharingSwitch/>
    </div>
    <QueuePanel team={@team} queued={@queued} pace={@pace} open={@shown?.id.task}/>
  </main>
}

view TakeoverOffer(team_id: Text) {
  <div class="alert warning row" role="status">
    <p>"Every facilitator's account is disabled, so nobody can run this team."</p>
    <button class="primary" on.click={await Server.takeover.accept(team_id)}>
      "Take over as facilitator"
    </button>
  </div>
}

view BareTable(team: Summary) {
  <div class="empty bare-table">
    <Icon name={icons.spade}/>
    <h1>"Nothing is on the table"</h1>
    if team.is_facilitator {
      <p>"Add a task to the queue, or pick one from it, and everyone can play a hidden card."</p>
      <a class="button" href="/teams/{team.id}/people">"Invite your team"</a>
    } else {
      <p>"A task will appear here as soon as your facilitator brings one."</p>
    }
  </div>
}
