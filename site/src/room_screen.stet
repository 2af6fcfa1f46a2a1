// The screen where a team estimates, with one task beside the queue.
import ../../src/queue
import ../../src/teams
import ./queue_panel { QueuePanel }
import ./team_layout { TeamLayout }

view Room(team_id: Text) at "/teams/{team_id}" in TeamLayout {
  live team = await Server.teams.summary(team_id)
  live queued = await Server.queue.show(team_id)

  <main class="room">
    <QueuePanel team={@team} queued={@queued}/>
  </main>
}
