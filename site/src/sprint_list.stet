// All of a team's sprints, with their points.
import extra/data_table
import ../../src/sprints { Totals }

// `open` is the sprint that's shown above it.
pub view SprintList(team_id: Text, listed: List<Totals>, open: Int) {
  live columns = [
    data_table.column("number", "Sprint"),
    data_table.column("is_finished", "Status"),
    data_table.column("planned", "Planned"),
    data_table.column("extra", "Extra"),
    data_table.column("done", "Done"),
  ]

  live table = data_table.table(listed, it => "{it.number}", @columns, is_paged: false)

  <section class="sprint-list">
    <h2>"All sprints, in points"</h2>
    <data_table.Table table={@table} label="All sprints" style.max-height="70vh">
      view cell(sprint, field) {
        match field {
          "number" => <a
            class="row-link"
            href="/teams/{team_id}/sprints?number={sprint.number}"
            aria-current={if sprint.number == open { "true" }}
          >
            "Sprint {sprint.number}"
          </a>
          "is_finished" => <span class="badge" class.success={sprint.is_finished}>
            if sprint.is_finished { "Finished" } else { "Open" }
          </span>
          else => "{@table.cell_text(sprint, field)}"
        }
      }
    </data_table.Table>
  </section>
}
