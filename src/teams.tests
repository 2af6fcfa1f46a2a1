import test_tabs { css, open_tab }
import server/scenarios
import ./account { join_by_form, joined }
import ./main { play }

test "someone new starts a team, which only they have" with scenarios, test_tabs {
  play(() => {
    tab = open_tab("/")
    join_by_form(tab, "Ann")
    expect tab.has_text(css("main"), "You aren't in a team yet.")
    tab.type("Team name", "Owls")
    tab.type("Capacity in points", "10000")
    tab.click(css("input[value=shirts]"))
    tab.click("Start the team")
    expect tab.is_visible("Enter a whole number from 0 to 9,999.")

    tab.type("Capacity in points", "30")
    tab.click("Start the team")
    tab.visit("/")
    expect tab.texts(css(".team-tile h2")) == ["Owls"]
    expect tab.texts(css(".team-tile p")) == ["1 person · T-shirts"]
    expect joined("Bo").send(Server.teams.mine()).is_empty()
  })
}
