// One task's row in the queue.
import ../../share/scale { Scale }
import ../../src/queue { Entry, Queue }
import ../../src/ranges { Range }
import ../../src/teams { Summary }

pub view EntryRow(team: Summary, queued: Queue, entry: Entry, open: Int?) {
  live is_on_table = queued.on_table == entry.number
  live first_left_out = queued.entries.first_where(other => other.fit is :left_out)?.number

  // The task on the table has the plain address, so that the screen goes on following the table.
  live address: Href = if @is_on_table {
    "/teams/{team.id}"
  } else {
    "/teams/{team.id}?task={entry.number}"
  }

  if @first_left_out == entry.number { <p class="cut-line">"Capacity runs out here"</p> }
  <a class="entry" href={@address} aria-current={if open == entry.number { "true" }}>
    <span class="size-chip {entry.fit.name}">
      if entry.size is some(step) { {team.scale.label(step)} } else { "–" }
    </span>
    <span>
      <span class="entry-title">{entry.title}</span>
      <small class="muted">{progress(queued, entry)}</small>
      if entry.range is some(range) {
        <small class="muted range">"Cards: {ends(team.scale, range)}"</small>
      }
      if entry.carried_from is some(sprint) {
        <small class="muted carried">"Carried over from Sprint {sprint}"</small>
      }
    </span>
    if @is_on_table { <span class="badge primary end">"On the table"</span> }
  </a>
}

fn ends(scale: Scale, range: Range) -> Text {
  (low, high) = (scale.label(range.low), scale.label(range.high))
  if range.low == range.high { low } else { "{low} to {high}" }
}

fn progress(queued: Queue, entry: Entry) -> Text {
  spare = queued.capacity - queued.points_used
  match entry.fit {
    :fits => "Fits"
    :left_out if entry.points is some(points) and points <= spare => "Would fit if moved up"
    :left_out => "Doesn't fit"
    :unsized if entry.is_revealed => "Needs another round"
    :unsized if entry.cards_played > 0 => "{entry.cards_played.with_noun("card", "cards")} played"
    :unsized if entry.range is not none => "No cards yet this round"
    :unsized => "No cards yet"
  }
}
