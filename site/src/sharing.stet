// Hiding the user's card while others can see their screen.
import storage
import ../../src/room { TaskView }
import ../../src/teams { Summary }

// This outlasts a reload, but is only for this tab, so that they can play in another.
live is_screen_shared = storage.slot("is_screen_shared", false, area: :session)

pub view SharingSwitch() {
  <label class="sharing muted">
    <input
      type="checkbox"
      role="switch"
      checked={@is_screen_shared.value}
      on.change={@is_screen_shared.set(checked)}
    />
    "Hide my card while I share this screen"
  </label>
}

// `children` has whatever could show the user's card. A shared screen has no cards to press either,
// since the pointer or the focus would show which one is picked.
pub view UnlessShared(team: Summary, shown: TaskView, children: view()) {
  if not @is_screen_shared.value {
    children()
  } else if shown.my_card is not none {
    <p class="muted hint">"Your card is face down, and isn't shown here."</p>
  } else if not team.is_watching {
    <p class="muted hint">"Play your card in a tab or on a device that you aren't sharing."</p>
  }
}
