// The card that someone played before they began watching, if there is one.
import calls
import ../../src/room { TaskView }
import ../../src/rounds
import ../../src/teams { Summary }

// This takes the card back by a plain call, and not as a pick. A watcher has no other press to keep
// in order with it, and no hand to say that it isn't saved, so the card shows until the server has
// answered. There's no press to stop after a rewording either, since that throws the card away.
pub view KeptCard(team: Summary, shown: TaskView) {
  live decision = calls.deciding_on(shown.id)

  if shown.my_card is some(card) {
    <div class="row kept-card">
      <span class="size-chip">{card.label(team.scale)}</span>
      <p>"Your card is face down, and still counts."</p>
      <button class="small" on.click={await Server.rounds.play(@decision.seen, none)}>
        "Take it back"
      </button>
    </div>
  }
}
