// A task's earlier rounds, so that people have what was said in front of them as they play again.
import ../../src/room { Revealed, RoundId, TaskView }
import ../../src/teams { Summary }
import ./explanations { BothEnds, in_words }
import ./outcome { headline }

pub view EarlierRounds(team: Summary, shown: TaskView) {
  <section class="stack">
    <h2>"Earlier rounds"</h2>
    for revealed in shown.earlier {
      <EarlierRound team={team} shown={shown} revealed={revealed}/>
    }
  </section>
}

view EarlierRound(team: Summary, shown: TaskView, revealed: Revealed) {
  var is_hearing = false

  <div class="earlier-round" tabindex="-1">
    <h3>{headline(team.scale, revealed.verdict)}</h3>
    if revealed.difference is not :same { <OldWording revealed={revealed}/> }
    <div class="row">
      for vote in revealed.votes {
        <span class="person">
          <span class="size-chip">{vote.card.label(team.scale)}</span>" {vote.name}"
        </span>
      }
    </div>
    is_waiting = shown.is_queued and not revealed.may_revote
    if is_waiting and @is_hearing {
      <BothEnds team={team} id={RoundId { ..shown.id, round: revealed.round }} revealed={revealed}/>
    } else {
      for vote in revealed.votes {
        if vote.explanation is some(explanation) {
          <p><strong>"{vote.name}: "</strong>{in_words(explanation)}</p>
        }
      }
      if is_waiting {
        <div><button class="small" on.click={@is_hearing = true}>"Hear both ends"</button></div>
      }
    }
  </div>
}

view OldWording(revealed: Revealed) {
  <p class="muted">"Played on an old wording: “{revealed.wording.title}”"</p>
  if revealed.difference is :details {
    <p class="muted old-details">"Its details were: “{revealed.wording.details.trim()}”"</p>
  } else if revealed.difference is :had_no_details {
    <p class="muted">"It had no details."</p>
  }
}
