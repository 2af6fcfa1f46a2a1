// A task's earlier rounds, so that people have what was said in front of them as they play again.
import ../../share/scale { Scale }
import ../../src/room { Revealed, TaskView }
import ./explanations { in_words }
import ./outcome { headline }

pub view EarlierRounds(scale: Scale, shown: TaskView) {
  <section class="stack">
    <h2>"Earlier rounds"</h2>
    for revealed in shown.earlier {
      <EarlierRound
        scale={scale}
        revealed={revealed}
        is_reworded={revealed.wording != shown.wording}
      />
    }
  </section>
}

view EarlierRound(scale: Scale, revealed: Revealed, is_reworded: Bool) {
  <div class="earlier-round">
    <h3>{headline(scale, revealed.verdict)}</h3>
    if is_reworded {
      <p class="muted">"Played on an old wording: “{revealed.wording.title}”"</p>
    }
    <div class="row">
      for vote in revealed.votes {
        <span class="person">
          <span class="size-chip">{vote.card.label(scale)}</span>" {vote.name}"
        </span>
      }
    </div>
    for vote in revealed.votes {
      if vote.explanation is some(explanation) {
        <p><strong>"{vote.name}: "</strong>{in_words(explanation)}</p>
      }
    }
  </div>
}
