// The first screen lists the user's teams, and starts new ones.
import router
import ../../share/scale { Scale }
import ../../src/teams { Summary }
import ./layout { Field, UserLayout }

view Home() at "/" in UserLayout {
  live my_teams = await Server.teams.mine()

  <title>"Your teams"</title>
  <h1>"Your teams"</h1>
  if @my_teams.is_empty() {
    <p class="empty">
      "You aren't in a team yet. Ask your facilitator for the invitation link, or start one below."
    </p>
  } else {
    <div class="team-tiles">
      for team in @my_teams { <TeamTile team={team}/> }
    </div>
  }
  <section><h2>"Start a team"</h2><NewTeamForm/></section>
}

view TeamTile(team: Summary) {
  <a class="card team-tile" href="/teams/{team.id}">
    <h2>{team.name}</h2>
    <p class="muted">"{team.people.with_noun("person", "people")} · {team.scale.title}"</p>
    if team.is_facilitator { <span class="badge primary">"You facilitate"</span> }
  </a>
}

view NewTeamForm() {
  // allow(unchecked-edit): this only adds a team, and the scale that starts out chosen is a default.
  <form
    on.submit={
      team_id = await Server.teams.create(form)
      router.push("/teams/{team_id}")
    }
  >
    <Field label="Team name" name="name" required autocomplete="off"/>
    <Field
      label="Capacity in points"
      name="capacity"
      inputmode="numeric"
      placeholder="How much the team finishes in two weeks"
      required
    />
    <fieldset>
      <legend>"Scale of sizes, which can't be changed later"</legend>
      for choice in Scale.all { <ScaleChoice choice={choice}/> }
    </fieldset>
    <footer><button class="primary">"Start the team"</button></footer>
  </form>
}

view ScaleChoice(choice: Scale) {
  <label class="scale-choice">
    <input type="radio" name="scale" value={choice.name} checked={choice is :fibonacci}/>
    <span>{choice.title}</span>
    <span class="sizes">
      for label in choice.labels() { <span class="size-chip">{label}</span> }
    </span>
  </label>
}
