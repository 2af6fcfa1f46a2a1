// The sprints that a team has planned. One is shown in full, above a list of them all.
import csv
import icons { Icon }
import locale
import extra/data_table
import ../../src/sprints { PlannedTask, SprintView }
import ../../src/teams { Summary }
import ./extras_button { ExtrasButton }
import ./finish_button { FinishButton }
import ./sprint_figures { points_of }
import ./sprint_list { SprintList }
import ./team_layout { TeamLayout }

view Sprints(team_id: Text, number: Int? = none) at "/teams/{team_id}/sprints" in TeamLayout {
  live team = await Server.teams.summary(team_id)
  live sprint = await Server.sprints.show(team_id, number)
  live listed = await Server.sprints.list(team_id)

  <title>"The sprints of {@team.name}"</title>
  <main class="flow narrow">
    if @sprint is some(sprint) {
      <SprintHeader team_id={team_id} sprint={sprint}/>
      <dl class="stats">
        <div><dt>"Tasks"</dt><dd>"{sprint.tasks.size}"</dd></div>
        <div><dt>"Points"</dt><dd>"{points_of(sprint).total()}"</dd></div>
        <div><dt>"Capacity"</dt><dd>"{sprint.capacity}"</dd></div>
      </dl>
      <PointsDone sprint={sprint}/>
      if @team.is_facilitator and sprint.finished_at is none {
        <div class="row">
          <ExtrasButton key={sprint.number} team={@team} sprint={sprint}/>
          <FinishButton team_id={team_id} sprint={sprint}/>
        </div>
      }
      <PlannedTasks team={@team} sprint={sprint}/>
      <SprintList team_id={team_id} listed={@listed} open={sprint.number}/>
    } else {
      <div class="empty">
        <Icon name={icons.flag}/>
        <h1>"No sprints yet"</h1>
        <p>"Once tasks have sizes, a facilitator can plan the ones that fit as a sprint."</p>
      </div>
    }
  </main>
}

view SprintHeader(team_id: Text, sprint: SprintView) {
  <header>
    <hgroup>
      <h1>"Sprint {sprint.number}"</h1>
      <p>"Planned {locale.date_time(sprint.planned_at)}"</p>
      if sprint.finished_at is some(moment) { <p>"Finished {locale.date_time(moment)}"</p> }
    </hgroup>
    if sprint.earlier is some(number) {
      <a class="button ghost" href="/teams/{team_id}/sprints?number={number}">
        <Icon name={icons.chevron_left}/>"Earlier"
      </a>
    }
    if sprint.later is some(number) {
      <a class="button ghost" href="/teams/{team_id}/sprints?number={number}">
        "Later"<Icon name={icons.chevron_right}/>
      </a>
    }
    <button on.click={download(sprint)}><Icon name={icons.download}/>"Download CSV"</button>
  </header>
}

view PointsDone(sprint: SprintView) {
  live points = points_of(sprint)

  <label>
    <span>"{@points.done} of {@points.total().with_noun("point", "points")} done"</span>
    <progress value="{@points.done}" max="{@points.total()}"></progress>
  </label>
}

fn download(sprint: SprintView) {
  var sheet = csv.Writer.for_people(',', [:general, :words])
  sheet.write_row(["Task", "Title", "Size", "Points", "Status", "Extra"])
  for it in sprint.tasks {
    extra = if it.is_extra { "Yes" } else { "No" }
    sheet.write_row(["{it.number}", it.title, it.size, "{it.points}", status(sprint, it), extra])
  }

  text: Text = "\u{feff}{sheet.take_text()}"  // Excel needs this mark to read accents.
  Files.download(Files.from_bytes("sprint-{sprint.number}.csv", "text/csv", text.bytes))
}

fn status(sprint: SprintView, planned: PlannedTask) -> Text {
  if planned.is_done { return "Done" }
  if sprint.finished_at is none { "Not done" } else { "Carried over" }
}

view PlannedTasks(team: Summary, sprint: SprintView) {
  live is_open = sprint.finished_at is none
  live table =
    data_table.table(sprint.tasks, it => "{it.number}", columns(team, @is_open), is_paged: false)

  <data_table.Table
    class="planned-tasks"
    table={@table}
    label="Planned tasks"
    style.max-height="70vh"
  >
    view cell(planned, field) {
      match field {
        "title" => <span>
          <a href="/teams/{team.id}?task={planned.number}">{planned.title}</a>
          if planned.is_extra { " " <span class="badge primary">"Extra"</span> }
        </span>
        "size" => <span class="size-chip">{planned.size}</span>
        "is_done" => if @is_open {
          <DoneBox team_id={team.id} sprint={sprint} planned={planned}/>
        } else {
          <span class="badge" class.success={planned.is_done}>{status(sprint, planned)}</span>
        }
        "actions" => if not planned.is_done {
          <PutBackButton team_id={team.id} sprint={sprint} planned={planned}/>
        }
        else => "{@table.cell_text(planned, field)}"
      }
    }
  </data_table.Table>
}

fn columns(team: Summary, is_open: Bool) -> List<data_table.Column> {
  var all: List<data_table.Column> = [
    data_table.column("title", "Task", cell_class: "wrap"),
    data_table.column("size", "Size", sortable: false, width: 80),
    data_table.column("points", "Points", width: 90),
    data_table.column("is_done", if is_open { "Done" } else { "Status" }, width: 140),
  ]

  if team.is_facilitator and is_open { all.push(data_table.actions_column("Actions", width: 110)) }
  all
}

view DoneBox(team_id: Text, sprint: SprintView, planned: PlannedTask) {
  // A tick shows at once, and goes back by itself if it's refused.
  live saving = Server.sprints.mark.pending.last_where(call => {
    call.args.team_id == team_id and call.args.task == planned.number
  })

  <input
    type="checkbox"
    aria-label="{planned.title} is done"
    checked={@saving?.args.is_done else planned.is_done}
    on.change={Server.sprints.mark(team_id, sprint.number, planned.number, checked)}
  />
}

view PutBackButton(team_id: Text, sprint: SprintView, planned: PlannedTask) {
  <button
    class="ghost small"
    aria-label="Put {planned.title} back"
    on.click={await Server.sprints.put_back(team_id, sprint.number, planned.number)}
  >
    "Put back"
  </button>
}
