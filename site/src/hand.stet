// The cards that the user chooses from.
import calls { Seen }
import storage
import ../../share/cards { Card, deck }
import ../../src/room { RoundId, TaskView }
import ../../src/rounds
import ../../src/teams { Summary }
import ./reading { reading }

// This outlasts a reload, but is only for this tab, so that they can play in another.
live is_screen_shared = storage.slot("is_screen_shared", false, area: :session)

pub view SharingSwitch() {
  <label class="sharing muted">
    <input
      type="checkbox"
      role="switch"
      checked={@is_screen_shared.value}
      on.change={@is_screen_shared.set(checked)}
    />
    "Hide my card while I share this screen"
  </label>
}

// A shared screen has no cards, since the pointer or the focus would show which one is picked.
pub view Hand(team: Summary, shown: TaskView, reader: reading) {
  if not @is_screen_shared.value {
    if team.is_watching {
      <KeptCard team={team} shown={shown}/>
    } else {
      <Cards team={team} shown={shown} reader={reader}/>
    }
  } else if shown.my_card is not none {
    <p class="muted hint">"Your card is face down, and isn't shown here."</p>
  } else if not team.is_watching {
    <p class="muted hint">"Play your card in a tab or on a device that you aren't sharing."</p>
  }
}

// The card that someone played before they began watching, if there is one.
view KeptCard(team: Summary, shown: TaskView) {
  live decision = calls.deciding_on(shown.id)

  if shown.my_card is some(card) {
    <div class="row kept-card">
      <span class="size-chip">{card.label(team.scale)}</span>
      <p>"Your card is face down, and still counts."</p>
      <button class="small" on.click={await Server.rounds.play(@decision.seen, none)}>
        "Take it back"
      </button>
    </div>
  }
}

// What the latest press in each round chose, until the server has answered. None takes a card back.
var unsaved = Map<RoundId, Card?>()

pub fn has_unsaved_pick(id: RoundId) -> Bool { @unsaved.has(id) }

// A tab's mutations go in order, so only the latest pick has to be followed. A mutation gives up in
// a long outage, so the pick is then sent again. Playing the same card twice does no harm.
action save_pick(id: RoundId, card: Card?, reader: reading) {
  restart if running for id

  @unsaved[id] = card
  on_exit(() => { _ = @unsaved.swap_remove(id) })
  loop {
    // allow(unchecked-edit): `reader` has stopped the press if the words changed on this screen.
    await Server.rounds.play(Seen.of(id), card) catch e {
      // This refusal tells them to read the task again, so their next press needn't.
      if e.code == "changed_elsewhere" { reader.catch_up() }
      if e.kind is not (:unreachable | :uncertain) { fail e }
      await sleep(1s)
      continue
    }

    return
  }
}

const stop_message =
  "That wasn't saved, because the wording has changed since you opened it. Please read it again."

view Cards(team: Summary, shown: TaskView, reader: reading) {
  live picked: Card? = @unsaved.get(shown.id) else shown.my_card
  var last_press: (Card, F64)? = none
  var was_stopped = false

  fn press(card: Card, event: PointerEvent) {
    is_soon = @last_press is some((last, at)) and last == card and event.time_stamp - at < 500.0
    @last_press = (card, event.time_stamp)

    // The browser counts a mouse's clicks, but not always a finger's, and never a key's.
    is_repeat = if event.touch or event.click_count == 0 { is_soon } else { event.click_count > 1 }
    if not is_repeat {
      @was_stopped = reader.is_behind
      if @was_stopped {
        reader.catch_up()
      } else {
        save_pick(shown.id, if @picked == card { none } else { card }, reader)
      }
    }

    // Any click clears the notice, so the second half of a double click has to give it again.
    if @was_stopped { fail calls.invalid(stop_message) }
  }

  <div class="hand" role="group" aria-label="Your cards">
    for i, card in deck key i {
      label = card.label(team.scale)
      <button
        class="plain"
        class.unsure={card is :unsure}
        aria-label="Play {label}"
        aria-pressed={@picked == card}
        on.click={press(card, event)}
      >
        {label}
        if team.scale is :shirts and card is :size(step) {
          <small>{team.scale.points(step).with_noun("point", "points")}</small>
        }
      </button>
    }
  </div>
  <p class="muted hint" role="status">
    if has_unsaved_pick(shown.id) {
      if @picked is none {
        "You took your card back, but that isn't saved yet."
      } else {
        "Your card isn't saved yet."
      }
    } else if shown.my_card is none {
      "Pick a card. Nobody else sees it until the reveal."
    } else {
      "Your card is face down. Pick another to change it, or press it again to take it back."
    }
  </p>
}
