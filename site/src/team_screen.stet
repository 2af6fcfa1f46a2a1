// A team's people, and for a facilitator its invitation link and settings.
import avatar { Avatar }
import browser { window }
import icons { Icon }
import router
import widgets/dialog
import widgets/menus
import widgets/toasts
import ../../src/membership { Account, Teammate }
import ../../src/teams
import ./team_layout { TeamLayout }
import ./team_settings { TeamSettings }

view TeamScreen(team_id: Text) at "/teams/{team_id}/people" in TeamLayout {
  live team = await Server.teams.summary(team_id)
  live roster = await Server.membership.roster(team_id)
  live accounts = await Server.membership.accounts_of(team_id)
  live accounts_by_id = Map.of(@accounts, account => (account.id, account))

  <title>"The people of {@team.name}"</title>
  <main class="flow narrow">
    <h1>{@roster.people.size.with_noun("person", "people")}</h1>
    <ul class="list" tabindex="-1">
      for person in @roster.people {
        <TeammateRow
          team_id={team_id}
          person={person}
          account={@accounts_by_id.get(person.id)}
          may_manage={@team.is_facilitator}
        />
      }
    </ul>
    if @roster.invitation_code is some(code) { <InvitationLink team_id={team_id} code={code}/> }
    if @team.is_facilitator { <TeamSettings team={@team}/> }
  </main>
}

// `account` can be a moment behind the rest, so a newcomer has none at first.
view TeammateRow(team_id: Text, person: Teammate, account: Account?, may_manage: Bool) {
  live email = if may_manage { account?.email } else { none }

  <li>
    <Avatar name={person.name}/>
    <div class="teammate">
      if person.is_me { "{person.name} (you)" } else { {person.name} }
      <small>
        if person.is_facilitator { "Facilitator" } else { "Member" }
        if person.is_watching { " · only watches" } else { " · plays cards" }
      </small>
      if @email is some(email) { <span class="email muted">{email}</span> }
    </div>
    if account?.is_disabled == true { <span class="badge warning">"Disabled"</span> }
    if may_manage or person.is_me {
      <TeammateMenu team_id={team_id} person={person} email={@email} may_manage={may_manage}/>
    }
  </li>
}

view TeammateMenu(team_id: Text, person: Teammate, email: Text?, may_manage: Bool) {
  live verb = if person.is_me { "Leave" } else { "Remove" }

  action remove() {
    skip if running

    whom: Text = if email is some(address) { "{person.name} ({address})" } else { person.name }
    question: Text = if person.is_me { "Leave this team?" } else { "Remove {whom}?" }
    whose = if person.is_me { "Your" } else { "Their" }
    detail: Text = "{whose} face-down cards will be thrown away. "
      + "The invitation link will be replaced, so coming back takes a new invitation."
    if await dialog.confirm(question, detail: detail, accept: @verb, is_destructive: true) {
      await Server.membership.remove(team_id, person.id)
      if person.is_me { router.push("/") }
    }
  }

  <menus.Menu class="ghost icon" aria-label="Options for {person.name}">
    view label() { <Icon name={icons.ellipsis}/> }
    <menus.MenuItem
      on.click={Server.membership.set_watching(team_id, person.id, not person.is_watching)}
    >
      if person.is_watching { "Play cards" } else { "Only watch" }
    </menus.MenuItem>
    if may_manage {
      <menus.MenuItem
        on.click={Server.membership.set_facilitator(team_id, person.id, not person.is_facilitator)}
      >
        if person.is_facilitator { "Stop facilitating" } else { "Make a facilitator" }
      </menus.MenuItem>
    }
    <menus.MenuItem class="danger" on.click={remove()}>"{@verb}…"</menus.MenuItem>
  </menus.Menu>
}

view InvitationLink(team_id: Text, code: Str) {
  var origin = ""
  live link: Text = "{@origin}/join/{code}"

  // The server draws this screen too, and has no window to ask.
  task find_origin { @origin = window.origin }

  action copy_link() {
    skip if running

    if await Clipboard.write(@link) {
      toasts.show("The link has been copied.", kind: :success)
    } else {
      toasts.show("Your browser didn't allow that. Select the link to copy it.", kind: :warning)
    }
  }

  action replace_link() {
    skip if running

    detail = "The old one will stop working. Everyone who has joined stays."
    if await dialog.confirm("Replace the link?", detail: detail, accept: "Replace") {
      await Server.membership.replace_link(team_id)
    }
  }

  <section>
    <h2>"Invite people"</h2>
    <p class="muted">"Anyone who has this link can join the team."</p>
    <input aria-label="Invitation link" readonly value={@link} style.width="100%"/>
    <div class="row">
      <button class="primary" on.click={copy_link()}>
        <Icon name={icons.link}/>"Copy the link"
      </button>
      <button class="ghost" on.click={replace_link()}>"Replace it…"</button>
    </div>
  </section>
}
