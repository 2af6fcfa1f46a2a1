// One task, and its rounds.
import calls
import router
import widgets/dialog
import ../../src/queue { Queue }
import ../../src/room { TaskView }
import ../../src/rounds
import ../../src/teams { Summary }
import ./earlier_rounds { EarlierRounds }
import ./felt { FaceDownCards }
import ./hand { Hand }
import ./kept_card { KeptCard }
import ./outcome { Outcome }
import ./picks
import ./rereading { reading }
import ./sharing { UnlessShared }
import ./task_heading { TaskHeading }

pub view TaskPanel(team: Summary, queued: Queue, shown: TaskView) {
  live next = next_unsized(queued, shown.id.task)
  live reader = reading(shown.wording)

  <article class="stack" tabindex="-1">
    if queued.on_table != shown.id.task { <AwayFromTable team={team} shown={shown}/> }
    <TaskHeading
      shown={shown}
      may_edit={team.is_facilitator and shown.is_queued}
      on.reword={@reader.catch_up()}
    />
    if shown.revealed is some(revealed) {
      <Outcome team={team} shown={shown} revealed={revealed} next={@next}/>
    } else {
      <OpenRound team={team} shown={shown}/>
      <UnlessShared team={team} shown={shown}>
        if team.is_watching {
          <KeptCard team={team} shown={shown}/>
        } else {
          <Hand team={team} shown={shown} reader={@reader}/>
        }
      </UnlessShared>
      if team.is_watching { <WatchingNote team_id={team.id}/> }
    }
    if not shown.earlier.is_empty() { <EarlierRounds team={team} shown={shown}/> }
  </article>
}

// Goes on down the queue before coming back to the tasks that were skipped.
fn next_unsized(queued: Queue, number: Int) -> Int? {
  place = try queued.entries.find_where(entry => entry.number == number)
  others = queued.entries[place + 1..] + queued.entries[..place]
  others.first_where(entry => entry.size is none)?.number
}

view AwayFromTable(team: Summary, shown: TaskView) {
  <div class="away row">
    <p>
      if shown.is_queued {
        "This task isn't on the table."
      } else {
        "This task has been planned in a sprint."
      }
    </p>
    <a class="end" href="/teams/{team.id}">"Back to the table"</a>
    if team.is_facilitator and shown.is_queued {
      <button
        class="primary small"
        on.click={
          await Server.queue.put_on_table(team.id, shown.id.task)
          router.replace("/teams/{team.id}")
        }
      >
        "Put it on the table"
      </button>
    }
  </div>
}

view OpenRound(team: Summary, shown: TaskView) {
  if shown.was_reworded {
    <p class="alert warning">"This task was reworded, so the earlier cards no longer count."</p>
  }
  <FaceDownCards seats={shown.seats}>
    if team.is_facilitator { <RevealButton shown={shown}/> }
  </FaceDownCards>
}

view WatchingNote(team_id: Text) {
  <p class="muted">
    "You're only watching. You can change that under "
    <a href="/teams/{team_id}/people">"your team's people"</a>
    "."
  </p>
}

view RevealButton(shown: TaskView) {
  live decision = calls.deciding_on(shown.id)
  live waiting = shown.seats.filter(seat => not seat.has_played)

  action turn_over() {
    skip if running

    // Their answer only covers the people whom the question named.
    without = @waiting.map(seat => seat.id)
    if not without.is_empty() {
      detail: Text = "Still to play: {@waiting.map(seat => seat.name).join(", ")}."
      question = "Reveal without everyone's card?"
      if not await dialog.confirm(question, detail: detail, accept: "Reveal anyway") { return }
    }

    await Server.rounds.reveal_cards(@decision.seen, without)
  }

  // A reveal could overtake the facilitator's own card, if that had to be sent again.
  <button
    disabled={@waiting.size == shown.seats.size or picks.is_unsaved(shown.id)}
    on.click={turn_over()}
  >
    "Reveal the cards"
  </button>
}
