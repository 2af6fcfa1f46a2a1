// A task's wording, with a facilitator's buttons to change or remove it.
import calls
import editing { Draft }
import icons { Icon }
import router
import widgets/dialog
import ../../src/room { TaskView }
import ../../src/wording
import ./layout { Field }

pub view TaskHeading(shown: TaskView, may_edit: Bool, on.reword) {
  live decision = calls.deciding_on(shown.id)
  var is_editing = false

  action remove() {
    skip if running

    question: Text = "Remove “{shown.wording.title}”?"
    detail = "Its rounds go with it."
    if await dialog.confirm(question, detail: detail, accept: "Remove", is_destructive: true) {
      await Server.wording.remove_task(@decision.seen)
      router.replace("/teams/{shown.id.team_id}")
    }
  }

  <header>
    <div class="row">
      <p class="muted">"Task {shown.id.task}"</p>
      if may_edit {
        <button class="ghost small end" on.click={@is_editing = true}>
          <Icon name={icons.pencil}/>
          "Reword"
        </button>
        <button class="ghost small icon" aria-label="Remove this task" on.click={remove()}>
          <Icon name={icons.trash}/>
        </button>
      }
    </div>
    <h1>{shown.wording.title}</h1>
    if not shown.wording.details.is_blank() { <p class="details">{shown.wording.details}</p> }
  </header>
  if @is_editing {
    <WordingEditor shown={shown} on.save={on.reword()} on.close={@is_editing = false}/>
  }
}

view WordingEditor(shown: TaskView, on.save, on.close) {
  var draft = Draft.of(shown.wording)

  <dialog.AlertDialog aria-label="Reword the task" on.close={on.close()}>
    <form
      edits={edit @draft}
      key={shown.id.task}
      on.submit={
        await Server.wording.change(shown.id.team_id, shown.id.task, form)
        on.save()
        on.close()
      }
    >
      <h2>"Reword the task"</h2>
      <Field label="Title" value={edit @draft.title} required autofocus/>
      <div><label>"Details" <textarea rows="5" value={edit @draft.details}></textarea></label></div>
      <p class="muted">
        "Cards played on the old wording stop counting, so the task is sized afresh."
      </p>
      <footer>
        <button type="button" on.click={on.close()}>"Cancel"</button>
        <button class="primary">"Save"</button>
      </footer>
    </form>
  </dialog.AlertDialog>
}
