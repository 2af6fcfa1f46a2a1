// What a facilitator can change about the team itself.
import editing { Draft }
import ../../src/teams { Summary }
import ./layout { Field }

pub view TeamSettings(team: Summary) {
  var draft = Draft.of(team.name)

  <section>
    <h2>"Settings"</h2>
    <form edits={edit @draft} key={team.id} on.submit={await Server.teams.rename(team.id, form)}>
      <Field label="Team name" value={edit @draft} required/>
      <div class="row">
        <button>"Rename"</button>
      </div>
    </form>
  </section>
}
