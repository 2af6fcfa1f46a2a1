// What a reveal decided, and what the team does next.
import router
import ../../share/cards { Verdict }
import ../../share/scale { Scale }
import ../../src/queue
import ../../src/room { Revealed }
import ../../src/teams { Summary }
import ./felt { FaceUpCards }

// `next` is the task to go on to, if any other still has no size.
pub view Outcome(team: Summary, revealed: Revealed, next: Int?) {
  live is_settled = revealed.verdict is :settled(_)

  <FaceUpCards scale={team.scale} revealed={revealed}/>
  <div class="card stack outcome">
    <hgroup role="status">
      <h2 class.success={@is_settled}>{headline(team.scale, revealed.verdict)}</h2>
      <p>{reasoning(revealed)}</p>
    </hgroup>
    if team.is_facilitator {
      <div class="row">
        if next is some(number) {
          <button
            class.primary={@is_settled}
            on.click={
              await Server.queue.put_on_table(team.id, number)
              router.replace("/teams/{team.id}")
            }
          >
            "Next task"
          </button>
        }
      </div>
    }
  </div>
}

pub fn headline(scale: Scale, verdict: Verdict) -> Text {
  match verdict {
    :settled(step) => "Settled at {scale.label(step)}"
    :split(low, high) => "Far apart, from {scale.label(low)} to {scale.label(high)}"
    :all_unsure => "Every card was unsure"
  }
}

fn reasoning(revealed: Revealed) -> Text {
  match revealed.verdict {
    :settled(size) if revealed.votes.any(vote => vote.card is :size(step) and step != size) => {
      "The cards are within one step, so the larger size stands."
    }
    :settled(_) => "Nobody played a different size."
    :split(_, _) => "Before another round, the team hears from the lowest and the highest."
    :all_unsure => "There's no size to take. Talk it over or reword it, and then play again."
  }
}
