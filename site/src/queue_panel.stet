// The queue, which a facilitator adds to and puts in order.
import storage
import extra/sortable { Sortable }
import ../../src/queue { Entry, Queue }
import ../../src/teams { Summary }
import ../../src/velocity { Velocity }
import ./capacity { CapacityMeter }
import ./plan_button { PlanButton }
import ./queue_entry { EntryRow }

// `open` is the task that's shown beside it.
pub view QueuePanel(team: Summary, queued: Queue, pace: Velocity?, open: Int?) {
  <aside class="card stack" aria-label="Queue">
    <div class="row">
      <h2>"Queue"</h2>
      if team.is_facilitator { <PlanButton team_id={team.id} queued={queued}/> }
    </div>
    <CapacityMeter team={team} queued={queued} pace={pace}/>
    if queued.entries.is_empty() {
      <p class="empty">"The queue is empty."</p>
    } else if team.is_facilitator {
      <MovableEntries team={team} queued={queued} open={open}/>
    } else {
      <ul class="entries">
        for entry in queued.entries {
          <li><EntryRow team={team} queued={queued} entry={entry} open={open}/></li>
        }
      </ul>
    }
    if team.is_facilitator { <NewTasksForm team_id={team.id}/> }
  </aside>
}

view MovableEntries(team: Summary, queued: Queue, open: Int?) {
  // A row stays where it was dropped while the move is being saved.
  fn with_pending_moves() -> List<Entry> {
    var entries = copy queued.entries
    for call in Server.queue.move.pending {
      from = entries.find_where(entry => entry.number == call.args.number) else continue
      moved = entries.remove(from)
      to = entries.find_where(entry => entry.number == call.args.ahead_of) else entries.size
      entries.insert(to, moved)
    }

    entries
  }

  <Sortable
    class="entries"
    label="Queued tasks"
    items={with_pending_moves()}
    id={entry => entry.number}
    name={entry => entry.title}
    by_handle_only
    on.move={Server.queue.move(team.id, value.id, value.before)}
  >
    view row(entry) {
      <EntryRow team={team} queued={queued} entry={entry} open={open}/>
    }
  </Sortable>
}

view NewTasksForm(team_id: Text) {
  // A page only keeps a field through a reload by itself if no code has edited it.
  live titles = storage.slot("new_tasks.{team_id}", Text(""), area: :session)

  // A title stays in the field until it's saved, so the next one begins on a line of its own.
  fn add() {
    typed = @titles.value
    if not typed.is_blank() and not typed.ends_with("\n") { @titles.set("{typed}\n") }
    save()
  }

  action save() {
    skip if running

    var sent = copy @titles.value
    loop {
      await Server.queue.add(team_id, sent)

      // Go on to any lines that they've ended meanwhile, unless they've edited the ones that went.
      rest = Text(@titles.value.strip_prefix(sent) else return)
      @titles.set(rest)
      end = rest.find_last('\n') else return
      sent = rest[..end + 1]
      if sent.is_blank() { return }
    }
  }

  <form class="new-tasks" on.submit={add()}>
    <textarea
      aria-label="New tasks"
      placeholder="Add a task, or paste a list"
      rows="1"
      value={@titles.value}
      on.input={@titles.set(value)}
      on.keydown.enter.prevent={add()}
    ></textarea>
    <button>"Add"</button>
  </form>
}
