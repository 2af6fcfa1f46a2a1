// Where an invitation link leads. A visitor is asked to sign in first, and then comes back here.
import router
import ../../src/membership
import ./layout { UserLayout }

view JoinTeam(code: Text) at "/join/{code}" in UserLayout {
  live invitation = await Server.membership.invitation(code)

  <title>"Join {@invitation.team_name}"</title>
  <div class="card stack">
    <h1>{@invitation.team_name}</h1>
    <p>
      if @invitation.is_accepted {
        "You're in this team."
      } else {
        "You've been invited to size tasks with this team. They'll see your name, and your cards once they're revealed. The team's facilitators will also see your email address."
      }
    </p>
    <button
      class="primary"
      on.click={
        team_id = await Server.membership.accept(code)
        router.replace("/teams/{team_id}")
      }
    >
      if @invitation.is_accepted { "Go to the team" } else { "Join the team" }
    </button>
  </div>
}
