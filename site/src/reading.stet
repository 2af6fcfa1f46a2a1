// Whether a task was reworded on this screen, and its user hasn't yet been made to notice.
import ../../src/wording { Wording }

// This has to outlive the hand, which goes at each reveal. `calls.deciding_on` won't do, since it
// never stops a button that the change itself brought.
pub helper reading(wording: Wording) {
  var latest = wording
  pub var is_behind = false

  task follow {
    restart on wording

    if wording != @latest { @is_behind = true }
    @latest = wording
  }

  // This waits, so that it also covers the words that a reply has only just brought.
  pub action catch_up() {
    restart if running

    await next_draw()
    @is_behind = false
  }
}
