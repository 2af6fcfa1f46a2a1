// How much of the queue fits the team's capacity.
import calls
import editing { Draft }
import widgets/dialog
import ../../src/queue { Queue }
import ../../src/ranges { Total }
import ../../src/teams { Capacity, Summary }
import ../../src/velocity { Velocity }
import ./layout { Field }

pub view CapacityMeter(team: Summary, queued: Queue, pace: Velocity?) {
  live fitting = queued.entries.filter(entry => entry.fit is :fits)
  live settled = queued.entries.count(entry => entry.size is not none)
  live unsized = queued.entries.size - @settled
  var is_editing = false

  <div class="capacity">
    <div class="row">
      <p class="used">
        <strong>"{queued.points_used}"</strong>" of {queued.capacity.with_noun("point", "points")}"
      </p>
      if team.is_facilitator {
        <button class="ghost small end" on.click={@is_editing = true}>"Change capacity"</button>
      }
    </div>
    <div class="meter" aria-hidden="true">
      for entry in @fitting {
        <span class="part" style.flex-grow="{entry.points else 0}" title={entry.title}></span>
      }
      <span class="spare" style.flex-grow="{queued.capacity - queued.points_used}"></span>
    </div>
    <p class="muted tally">
      "Fitting: {@fitting.size} · Left out: {@settled - @fitting.size} · To size: {@unsized}"
    </p>
    if queued.range_total is some(total) {
      <p class="muted range-total">{may_add(total)}</p>
    }
    if pace is some(known) {
      <VelocityRow team={team} capacity={queued.capacity} pace={known}/>
    }
  </div>
  if @is_editing {
    <CapacityEditor team_id={team.id} queued={queued} on.close={@is_editing = false}/>
  }
}

fn may_add(total: Total) -> Text {
  most = total.high.with_noun("point", "points")
  points: Text = if total.low == total.high { most } else { "{total.low.with_commas()} to {most}" }
  "{total.tasks.with_noun("task", "tasks")} to size may add {points}"
}

expect may_add(Total { tasks: 2, low: 6, high: 6 }) == "2 tasks to size may add 6 points"

expect may_add(Total { tasks: 200, low: 3_200, high: 12_800 })
  == "200 tasks to size may add 3,200 to 12,800 points"

view VelocityRow(team: Summary, capacity: Capacity, pace: Velocity) {
  // A velocity can be larger than any capacity, and the button then offers the largest.
  live offered: Capacity = Capacity.of(pace.points) else 9_999

  <div class="row">
    <p class="velocity">
      "Velocity: "
      <strong>"{pace.points}"</strong>
      ", from {pace.sprints.with_noun("sprint", "sprints")}"
    </p>
    if team.is_facilitator and @offered != capacity {
      <button
        class="ghost small end"
        on.click={_ = await Server.teams.set_capacity(team.id, calls.Edit.of(capacity, @offered))}
      >
        "Use {@offered} as capacity"
      </button>
    }
  </div>
}

view CapacityEditor(team_id: Text, queued: Queue, on.close) {
  var draft = Draft.of(queued.capacity)

  <dialog.Dialog aria-label="The team's capacity" on.close={on.close()}>
    <form
      edits={edit @draft}
      key={team_id}
      on.submit={
        await Server.teams.set_capacity(team_id, form)
        on.close()
      }
    >
      <h2>"How much can the team do in the next two weeks?"</h2>
      <Field label="Capacity in points" inputmode="numeric" value={edit @draft} required autofocus/>
      <footer>
        <button type="button" on.click={on.close()}>"Cancel"</button>
        <button class="primary">"Save"</button>
      </footer>
    </form>
  </dialog.Dialog>
}
