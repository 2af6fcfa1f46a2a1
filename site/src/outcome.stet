// What a reveal decided, and what the team does next.
import calls
import router
import widgets/dialog
import ../../share/cards { Verdict }
import ../../share/scale { Scale }
import ../../src/explaining
import ../../src/queue
import ../../src/room { Revealed, RoundId, TaskView }
import ../../src/teams { Summary }
import ./explanations { BothEnds }
import ./felt { FaceUpCards }

// `next` is the task to go on to, if any other still has no size.
pub view Outcome(team: Summary, shown: TaskView, revealed: Revealed, next: Int?) {
  <FaceUpCards scale={team.scale} revealed={revealed}/>
  <div class="card stack outcome">
    <hgroup role="status">
      <h2 class.success={revealed.verdict is :settled(_)}>
        {headline(team.scale, revealed.verdict)}
      </h2>
      <p>{reasoning(revealed)}</p>
    </hgroup>
    <BothEnds team={team} id={shown.id} revealed={revealed}/>
    if team.is_facilitator and shown.is_queued {
      <NextSteps id={shown.id} revealed={revealed} next={next}/>
    }
  </div>
}

view NextSteps(id: RoundId, revealed: Revealed, next: Int?) {
  live decision = calls.deciding_on(id)
  live is_settled = revealed.verdict is :settled(_)

  action revote() {
    skip if running

    if @is_settled {
      detail = "It will have no size until another round settles it."
      if not await dialog.confirm("Reopen this task?", detail: detail, accept: "Estimate again") {
        return
      }
    }

    await Server.explaining.start_next_round(@decision.seen)
  }

  <div class="row">
    if not @is_settled {
      <button class="primary" disabled={not revealed.may_revote} on.click={revote()}>
        "Start another round"
      </button>
    }
    if next is some(number) {
      <button
        class={if @is_settled { "primary" } else { "ghost" }}
        on.click={
          await Server.queue.put_on_table(id.team_id, number)
          router.replace("/teams/{id.team_id}")
        }
      >
        "Next task"
      </button>
    }
    if @is_settled {
      <button class="ghost" on.click={revote()}>"Estimate again…"</button>
    }
  </div>
}

pub fn headline(scale: Scale, verdict: Verdict) -> Text {
  match verdict {
    :settled(step) => "Settled at {scale.label(step)}"
    :split(low, high) => "Far apart, from {scale.label(low)} to {scale.label(high)}"
    :all_unsure => "Every card was unsure"
  }
}

fn reasoning(revealed: Revealed) -> Text {
  match revealed.verdict {
    :settled(size) if revealed.votes.any(vote => vote.card is :size(step) and step != size) => {
      "The cards are within one step, so the larger size stands."
    }
    :settled(_) => "Nobody played a different size."
    :split(_, _) => "Before another round, the team hears from the lowest and the highest."
    :all_unsure => "There's no size to take. Talk it over or reword it, and then play again."
  }
}
