import test_tabs { css, open_tab }
import server/scenarios
import ./account { join_by_form, joined }
import ./crew { owls }
import ./main { play }

test "someone new starts a team, which only they have" with scenarios, test_tabs {
  play(() => {
    tab = open_tab("/")
    join_by_form(tab, "Ann")
    expect tab.has_text(css("main"), "You aren't in a team yet.")
    tab.type("Team name", "Owls")
    tab.type("Capacity in points", "10000")
    tab.click(css("input[value=shirts]"))
    tab.click("Start the team")
    expect tab.is_visible("Enter a whole number from 0 to 9,999.")

    tab.type("Capacity in points", "30")
    tab.click("Start the team")
    tab.visit("/")
    expect tab.texts(css(".team-tile h2")) == ["Owls"]
    expect tab.texts(css(".team-tile p")) == ["1 person · T-shirts"]
    expect joined("Bo").send(Server.teams.mine()).is_empty()
  })
}

test "only a facilitator renames or deletes a team, and other teams stay"
    with scenarios, test_tabs {
  play(() => {
    crew = owls()
    crew.add("Search")
    crew.round(1, [:size(1)])
    _ = crew.ann.send(Server.teams.create("Larks", :doubling, 8))
    expect crew.bo.send(Server.teams.rename(crew.team_id, Edit.of("Owls", "Bats"))) fails e
      and e.kind is :forbidden
    expect crew.bo.send(Server.teams.delete(crew.team_id, "Owls")) fails e and e.kind is :forbidden

    (ann, bo) = (crew.ann.open_tab(crew.path("/people")), crew.bo.open_tab(crew.path()))
    ann.click("Delete the team…")
    ann.type("Type the team's name", "Larks")
    ann.click("Delete for good")
    expect ann.is_visible("That isn't the team's name.")
    ann.type("Type the team's name", "Owls")
    ann.click("Delete for good")
    scenarios.wait(3s)
    expect ann.texts(css(".team-tile h2")) == ["Larks"]
    expect bo.is_visible("That team doesn't exist, or you aren't in it.")
  })
}

test "a team is deleted by typing the name that the question shows" with scenarios, test_tabs {
  play(() => {
    (saved, typed) = each(("Web  Team", "Web Team"), ("Web\u{a0}", "Web"), ("Cafe\u{301}", "Café"))
    ann = joined("Ann")
    tab = ann.open_tab("/teams/{ann.send(Server.teams.create(saved, :fibonacci, 20))}/people")
    tab.click("Delete the team…")
    for wrong in ["web team", "WebTeam", "Cafe"] {
      tab.type("Type the team's name", wrong)
      tab.click("Delete for good")
      expect tab.is_visible("That isn't the team's name.")
    }

    tab.type("Type the team's name", typed)
    tab.click("Delete for good")
    expect ann.send(Server.teams.mine()).is_empty()
  })
}
