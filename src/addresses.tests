// Who is shown a teammate's email address.
import test_tabs { css }
import server/scenarios { TestClient, anonymous, as_user, checkpoint, wait }
import ./account { mailed_code }
import ./crew { owls }
import ./main { play }
import ./membership
import ./people { invited }
import ./roles { Role }
import ./teams

with scenarios

// Another account that's named Cy.
pub fn second_cy(mailbox: Str) -> TestClient {
  email: Text = "{mailbox}@example.com"
  since = checkpoint()
  anonymous().send(Server.account.join("Cy", email, "a-password", none))
  joining = Server.account.join("Cy", email, "a-password", mailed_code(mailbox, since))
  as_user("second-cy").with_login(anonymous().post_call(joining))
}

test "a facilitator tells namesakes apart, and removes the right one" with test_tabs {
  play(() => {
    crew = owls()
    newcomer = second_cy("bo2").open_tab("/join/{crew.code()}")
    invitation = newcomer.screen()
    newcomer.click("Join the team")
    ann = crew.ann.open_tab(crew.path("/people"))
    expect ann.texts(css(".teammate .email"))
      == ["Ann@example.com", "Bo@example.com", "Cy@example.com", "bo2@example.com"]
    expect invitation.contains("facilitators will also see your email address")

    ann.click(css(".list > li:last-child [aria-label='Options for Cy']"))
    ann.click("Remove…")
    expect ann.is_visible("Remove Cy (bo2@example.com)?")
    ann.click("Remove")
    expect ann.texts(css(".teammate .email"))
      == ["Ann@example.com", "Bo@example.com", "Cy@example.com"]
  })
}

test "whoever they are, someone sees every address just while they facilitate that team"
    with test_tabs {
  play(() => {
    crew = owls()
    (di, di_id) = invited("di", each(Role.all))
    _ = di.send(Server.teams.create("Larks", :doubling, 8))
    for newcomer in [second_cy("bo2"), copy di] {
      _ = newcomer.send(Server.membership.accept(crew.code()))
    }

    di.send(Server.membership.set_watching(crew.team_id, di_id, each(false, true)))
    tab = di.open_tab(crew.path("/people"))
    expect not tab.screen().contains("@")

    crew.ann.send(Server.membership.set_facilitator(crew.team_id, di_id, true))
    wait(4s)
    expect tab.texts(css(".teammate .email"))
      == ["Ann", "Bo", "Cy", "bo2", "di"].map(mailbox => "{mailbox}@example.com")

    crew.ann.send(Server.membership.set_facilitator(crew.team_id, di_id, false))
    wait(4s)
    expect not tab.screen().contains("@")
  })
}

test "a long address is shown whole, even on a phone" with test_tabs {
  set_time_limit(2m)
  play(() => {
    crew = owls()
    _ = second_cy("m".repeat(64)).send(Server.membership.accept(crew.code()))
    ann = crew.ann.open_tab(crew.path("/people"))
    ann.resize(360, 800)
    expect not ann.overflows_horizontally(css("html, .teammate, .email"))
    ann.click(css(".list > li:last-child [aria-label='Options for Cy']"))
    ann.click("Remove…")
    expect not ann.overflows_horizontally(css("dialog"))
  })
}
