// Sending the card that the user has picked, until the server has answered.
import calls { Seen }
import ../../share/cards { Card }
import ../../src/room { RoundId, TaskView }
import ../../src/rounds
import ./rereading { reading }

// What the latest press in each round chose, until the server has answered. None takes a card back.
var unsaved = Map<RoundId, Card?>()

pub fn is_unsaved(id: RoundId) -> Bool { @unsaved.has(id) }

// The card that the user last chose in this round, whether or not that's saved yet.
pub fn latest(shown: TaskView) -> Card? { @unsaved.get(shown.id) else shown.my_card }

// A tab's mutations go in order, so only the latest pick has to be followed. A mutation gives up in
// a long outage, so the pick is then sent again. Playing the same card twice does no harm.
pub action save(id: RoundId, card: Card?, reader: reading) {
  restart if running for id

  @unsaved[id] = card
  on_exit(() => { _ = @unsaved.swap_remove(id) })
  loop {
    // allow(unchecked-edit): rereading.stet has stopped the press if the words changed here.
    await Server.rounds.play(Seen.of(id), card) catch e {
      reader.note_failure(e)
      if e.kind is not (:unreachable | :uncertain) { fail e }
      await sleep(1s)
      continue
    }

    return
  }
}
