// What a facilitator can change about the team itself.
import editing { Draft }
import router
import widgets/dialog
import ../../src/teams { Summary }
import ./layout { Field }

pub view TeamSettings(team: Summary) {
  var draft = Draft.of(team.name)
  var is_deleting = false

  <section>
    <h2>"Settings"</h2>
    <form edits={edit @draft} key={team.id} on.submit={await Server.teams.rename(team.id, form)}>
      <Field label="Team name" value={edit @draft} required/>
      <div class="row">
        <button>"Rename"</button>
        <button type="button" class="ghost danger end" on.click={@is_deleting = true}>
          "Delete the team…"
        </button>
      </div>
    </form>
  </section>
  if @is_deleting {
    <DeleteDialog team={team} on.close={@is_deleting = false}/>
  }
}

view DeleteDialog(team: Summary, on.close) {
  <dialog.AlertDialog aria-label="Delete the team" on.close={on.close()}>
    <form
      on.submit={
        await Server.teams.delete(team.id, form)
        router.push("/")
      }
    >
      <h2>"Delete {team.name}?"</h2>
      <p>"Its tasks, rounds and sprints will be gone for everyone, and can't be brought back."</p>
      <Field label="Type the team's name" name="name" required autocomplete="off"/>
      <footer>
        <button type="button" on.click={on.close()}>"Cancel"</button>
        <button class="danger">"Delete for good"</button>
      </footer>
    </form>
  </dialog.AlertDialog>
}
