// Who is shown a teammate's email address.
import test_tabs { css }
import server/scenarios { TestClient, anonymous, as_user, checkpoint }
import ./account { mailed_code }
import ./crew { owls }
import ./main { play }

with scenarios

// Another account that's named Cy.
fn second_cy(mailbox: Str) -> TestClient {
  email: Text = "{mailbox}@example.com"
  since = checkpoint()
  anonymous().send(Server.account.join("Cy", email, "a-password", none))
  joining = Server.account.join("Cy", email, "a-password", mailed_code(mailbox, since))
  as_user("second-cy").with_login(anonymous().post_call(joining))
}

test "a facilitator tells namesakes apart, and removes the right one" with test_tabs {
  play(() => {
    crew = owls()
    newcomer = second_cy("bo2").open_tab("/join/{crew.code()}")
    invitation = newcomer.screen()
    newcomer.click("Join the team")
    ann = crew.ann.open_tab(crew.path("/people"))
    expect ann.texts(css(".teammate .email"))
      == ["Ann@example.com", "Bo@example.com", "Cy@example.com", "bo2@example.com"]
    expect invitation.contains("facilitators will also see your email address")

    ann.click(css(".list > li:last-child [aria-label='Options for Cy']"))
    ann.click("Remove…")
    expect ann.is_visible("Remove Cy (bo2@example.com)?")
    ann.click("Remove")
    expect ann.texts(css(".teammate .email"))
      == ["Ann@example.com", "Bo@example.com", "Cy@example.com"]
  })
}
