// The cards that the user chooses from.
import calls
import storage
import ../../share/cards { deck }
import ../../src/room { TaskView }
import ../../src/rounds
import ../../src/teams { Summary }

// This outlasts a reload, but is only for this tab, so that they can play in another.
live is_screen_shared = storage.slot("is_screen_shared", false, area: :session)

pub view SharingSwitch() {
  <label class="sharing muted">
    <input
      type="checkbox"
      role="switch"
      checked={@is_screen_shared.value}
      on.change={@is_screen_shared.set(checked)}
    />
    "Hide my card while I share this screen"
  </label>
}

// A shared screen has no cards, since the pointer or the focus would show which one is picked.
pub view Hand(team: Summary, shown: TaskView) {
  if not @is_screen_shared.value {
    if team.is_watching {
      <KeptCard team={team} shown={shown}/>
    } else {
      <Cards team={team} shown={shown}/>
    }
  } else if shown.my_card is not none {
    <p class="muted hint">"Your card is face down, and isn't shown here."</p>
  } else if not team.is_watching {
    <p class="muted hint">"Play your card in a tab or on a device that you aren't sharing."</p>
  }
}

// The card that someone played before they began watching, if there is one.
view KeptCard(team: Summary, shown: TaskView) {
  live decision = calls.deciding_on(shown.id)

  if shown.my_card is some(card) {
    <div class="row kept-card">
      <span class="size-chip">{card.label(team.scale)}</span>
      <p>"Your card is face down, and still counts."</p>
      <button class="small" on.click={await Server.rounds.play(@decision.seen, none)}>
        "Take it back"
      </button>
    </div>
  }
}

view Cards(team: Summary, shown: TaskView) {
  // If the wording changes as they reach for a card, their first press is stopped.
  live decision = calls.deciding_on(shown.id)

  <div class="hand" role="group" aria-label="Your cards">
    for i, card in deck key i {
      is_played = shown.my_card == card
      label = card.label(team.scale)
      <button
        class="plain"
        class.unsure={card is :unsure}
        aria-label="Play {label}"
        aria-pressed={is_played}
        on.click={await Server.rounds.play(@decision.seen, if is_played { none } else { card })}
      >
        {label}
        if team.scale is :shirts and card is :size(step) {
          <small>{team.scale.points(step).with_noun("point", "points")}</small>
        }
      </button>
    }
  </div>
  <p class="muted hint">
    if shown.my_card is none {
      "Pick a card. Nobody else sees it until the reveal."
    } else {
      "Your card is face down. Pick another to change it, or press it again to take it back."
    }
  </p>
}
