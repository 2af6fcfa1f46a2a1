// The button that offers the queue's settled tasks to a sprint.
import calls
import icons { Icon }
import widgets/dialog
import ../../src/extras { Candidate }
import ../../src/sprints { SprintView }
import ../../src/teams { Summary }
import ./sprint_figures { points_of }

pub view ExtrasButton(team: Summary, sprint: SprintView) {
  var is_picking = false

  <button on.click={@is_picking = true}><Icon name={icons.plus}/>"Pull in a task…"</button>
  if @is_picking {
    <ExtrasPicker team={team} sprint={sprint} on.close={@is_picking = false}/>
  }
}

view ExtrasPicker(team: Summary, sprint: SprintView, on.close) {
  live candidates = Server.extras.candidates(team.id)
  live to_do = points_of(sprint).to_do

  <dialog.Dialog aria-label="Pull in a task" on.close={on.close()}>
    <div class="stack">
      <hgroup>
        <h2>"Pull a task into Sprint {sprint.number}"</h2>
        <p>
          "It has {@to_do.with_noun("point", "points")} to do, and a capacity of {sprint.capacity}."
        </p>
      </hgroup>
      if @candidates is some(candidates) {
        if candidates.is_empty() { <p class="empty">"No task in the queue has a size."</p> }
        <ul class="list candidates">
          for candidate in candidates {
            <CandidateRow team={team} sprint={sprint} candidate={candidate} on.pull={on.close()}/>
          }
        </ul>
      }
      <footer><button type="button" on.click={on.close()}>"Cancel"</button></footer>
    </div>
  </dialog.Dialog>
}

view CandidateRow(team: Summary, sprint: SprintView, candidate: Candidate, on.pull) {
  live decision = calls.deciding_on(candidate)

  <li>
    <span class="size-chip">{team.scale.label(candidate.size)}</span>
    <div class="wording">
      {candidate.wording.title}
      if not candidate.wording.details.is_blank() { <small>{candidate.wording.details}</small> }
    </div>
    <button
      class="small"
      aria-label="Pull in {candidate.wording.title}"
      on.click={
        await Server.extras.pull_in(team.id, sprint.number, @decision.seen)
        await on.pull()
      }
    >
      "Pull in"
    </button>
  </li>
}
