// The cards that the user chooses from.
import calls
import ../../share/cards { deck }
import ../../src/room { TaskView }
import ../../src/rounds
import ../../src/teams { Summary }

// A shared screen would otherwise show its owner's card to the whole team.
var is_screen_shared = false

pub view Hand(team: Summary, shown: TaskView) {
  // If the wording changes as they reach for a card, their first press is stopped.
  live decision = calls.deciding_on(shown.id)

  <div class="hand" role="group" aria-label="Your cards">
    for i, card in deck key i {
      is_played = shown.my_card == card and not @is_screen_shared
      label = card.label(team.scale)
      <button
        class="plain"
        class.unsure={card is :unsure}
        aria-label="Play {label}"
        aria-pressed={is_played}
        on.click={await Server.rounds.play(@decision.seen, if is_played { none } else { card })}
      >
        {label}
        if team.scale is :shirts and card is :size(step) {
          <small>{team.scale.points(step).with_noun("point", "points")}</small>
        }
      </button>
    }
  </div>
  <p class="muted hint">
    if shown.my_card is none {
      "Pick a card. Nobody else sees it until the reveal."
    } else if @is_screen_shared {
      "Your card is face down, and isn't shown here."
    } else {
      "Your card is face down. Pick another to change it, or press it again to take it back."
    }
  </p>
  <label class="sharing muted">
    <input type="checkbox" role="switch" checked={edit @is_screen_shared}/>
    "Hide my card while I share this screen"
  </label>
}
