// The cards that the user chooses from.
import ../../share/cards { Card, deck }
import ../../src/room { TaskView }
import ../../src/teams { Summary }
import ./picks
import ./rereading { press_stopper, reading }

pub view Hand(team: Summary, shown: TaskView, reader: reading) {
  live picked = picks.latest(shown)
  live presses = double_presses()
  live stopper = press_stopper(reader)

  fn press(card: Card, event: PointerEvent) {
    is_second_half = @presses.is_second_half(card, event)
    @stopper.check(is_second_half)
    if not is_second_half { choose(card) }
  }

  // Choosing the card that's already picked takes it back.
  fn choose(card: Card) {
    picks.save(shown.id, if @picked == card { none } else { card }, reader)
  }

  <div class="hand" role="group" aria-label="Your cards">
    for i, card in deck key i {
      label = card.label(team.scale)
      <button
        class="plain"
        class.unsure={card is :unsure}
        aria-label="Play {label}"
        aria-pressed={@picked == card}
        on.click={press(card, event)}
      >
        {label}
        if team.scale is :shirts and card is :size(step) {
          <small>{team.scale.points(step).with_noun("point", "points")}</small>
        }
      </button>
    }
  </div>
  <p class="muted hint" role="status">
    if picks.is_unsaved(shown.id) {
      if @picked is none {
        "You took your card back, but that isn't saved yet."
      } else {
        "Your card isn't saved yet."
      }
    } else if shown.my_card is none {
      "Pick a card. Nobody else sees it until the reveal."
    } else {
      "Your card is face down. Pick another to change it, or press it again to take it back."
    }
  </p>
}

// A double click is one press, and so are two taps or keys on one card within half a second.
helper double_presses() {
  var last_press: (Card, F64)? = none

  // Call this once for each press, since it also notes the press for next time.
  pub fn is_second_half(card: Card, event: PointerEvent) -> Bool {
    is_soon = @last_press is some((last, at)) and last == card and event.time_stamp - at < 500.0
    @last_press = (card, event.time_stamp)

    // The browser counts a mouse's clicks, but not always a finger's, and never a key's.
    if event.touch or event.click_count == 0 { is_soon } else { event.click_count > 1 }
  }
}
