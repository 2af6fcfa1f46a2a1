// The lowest and highest voters of a split round, and what they have to say.
import avatar { Avatar }
import calls
import ../../share/scale { Step }
import ../../src/explaining
import ../../src/room { Explanation, Revealed, RoundId, ShownVote }
import ../../src/teams { Summary }

// Draws nothing unless the round was split.
pub view BothEnds(team: Summary, id: RoundId, revealed: Revealed) {
  if revealed.verdict is :split(low, high) {
    <div class="columns" style.--gap="1rem">
      <OneEnd label="Lowest" team={team} id={id} revealed={revealed} step={low}/>
      <OneEnd label="Highest" team={team} id={id} revealed={revealed} step={high}/>
    </div>
  }
}

// Everyone who played `step`, which is at one end of the round.
view OneEnd(label: Str, team: Summary, id: RoundId, revealed: Revealed, step: Step) {
  <div class="one-end">
    <h3>"{label}: {team.scale.label(step)}"</h3>
    for vote in revealed.votes if vote.card == :size(step) {
      <div class="voice" tabindex="-1">
        <span class="person"><Avatar name={vote.name}/><strong>{vote.name}</strong></span>
        if vote.explanation is some(explanation) {
          <p>{in_words(explanation)}</p>
        } else if not vote.is_mine {
          <p class="muted">"Asked to explain…"</p>
        }
        if vote.is_mine and vote.explanation is not some(:written(_)) { <ReasonForm id={id}/> }
        if team.is_facilitator and vote.explanation is none { <HeardButtons id={id} vote={vote}/> }
      </div>
    }
  </div>
}

pub fn in_words(explanation: Explanation) -> Text {
  match explanation {
    :written(reason) => "“{reason}”"
    :spoken => "Explained aloud"
    :excused => "Excused"
  }
}

view ReasonForm(id: RoundId) {
  live decision = calls.deciding_on(id)

  <form on.submit={await Server.explaining.explain(@decision.seen, form)}>
    <textarea
      name="reason"
      aria-label="Your reason"
      placeholder="What do you see that the others may not?"
      required
    ></textarea>
    <button class="primary small">"Share"</button>
  </form>
}

view HeardButtons(id: RoundId, vote: ShownVote) {
  live decision = calls.deciding_on(id)

  <div class="row">
    <button
      class="small"
      aria-label="{vote.name} said it aloud"
      on.click={await Server.explaining.mark_heard(@decision.seen, vote.player_id, false)}
    >
      "Said it aloud"
    </button>
    <button
      class="ghost small"
      aria-label="Excuse {vote.name}"
      on.click={await Server.explaining.mark_heard(@decision.seen, vote.player_id, true)}
    >
      "Excuse"
    </button>
  </div>
}
