// When a task is reworded on this screen, the next press of a card is stopped once, so that its
// player reads the new words first.
import calls { CallError }
import ../../src/wording { Wording }

// Whether the user has yet to notice a rewording. The task's panel has this, so that it outlives
// the hand, which goes at each reveal. `calls.deciding_on` won't do, since it never stops a button
// that the change itself brought.
pub helper reading(wording: Wording) {
  var latest = wording
  pub var is_behind = false

  task follow {
    restart on wording

    if wording != @latest { @is_behind = true }
    @latest = wording
  }

  // The user knows of the new words, because they saved them or have been told to read them. This
  // waits, so that it also covers the words that a reply has only just brought.
  pub action catch_up() {
    restart if running

    await next_draw()
    @is_behind = false
  }

  // A press that a rewording overtook is refused with word of that, so it counts as the stop.
  pub fn note_failure(error: CallError) {
    if error.code == "changed_elsewhere" { catch_up() }
  }
}

const stop_message =
  "That wasn't saved, because the wording has changed since you opened it. Please read it again."

// Stops one hand's next press whenever `reader` is behind.
pub helper press_stopper(reader: reading) {
  var was_stopped = false

  // Fails if this press is stopped. Any click clears the notice, so the second half of a double
  // press has to give it again.
  pub fn check(is_second_half: Bool) {
    if not is_second_half {
      @was_stopped = reader.is_behind
      if @was_stopped { reader.catch_up() }
    }

    if @was_stopped { fail calls.invalid(stop_message) }
  }
}
