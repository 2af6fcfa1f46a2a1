// The frame around a team's screens.
import icons { Icon }
import router
import ../../src/account
import ../../src/teams
import ./layout { Layout, UserLinks }

pub view TeamLayout(team_id: Text, children: view()) at "/teams/{team_id}" in Layout {
  live name = await Server.account.my_name()
  live team = await Server.teams.summary(team_id)
  live section = router.segments().get(2) else "tasks"

  // Shows what the rest of the team does, as they do it.
  task live { await Server.follow_changes() }

  <title>{@team.name}</title>
  <div class="shell">
    <header>
      <a class="brand" href="/" title="All your teams">
        <Icon name={icons.spade}/>
        <span class="team-name">{@team.name}</span>
      </a>
      <nav>
        <a href="/teams/{team_id}" aria-current={if @section == "tasks" { "page" }}>
          <Icon name={icons.gallery_horizontal_end}/>
          "Estimate"
        </a>
        <a href="/teams/{team_id}/sprints" aria-current={if @section == "sprints" { "page" }}>
          <Icon name={icons.flag}/>
          "Sprints"
        </a>
        <a href="/teams/{team_id}/people" aria-current={if @section == "people" { "page" }}>
          <Icon name={icons.users}/>
          "Team"
        </a>
      </nav>
      <UserLinks name={@name}/>
    </header>
    children()
  </div>
}
