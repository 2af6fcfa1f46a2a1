import tasks
import test_tabs { css, open_tab }
import server/scenarios { wait }
import ./account { join_by_form, joined, signed_in }
import ./crew { owls }
import ./main { play }

with scenarios

test "a facilitator who opens their own link stays one" {
  play(() => {
    crew = owls()
    _ = crew.ann.send(Server.membership.accept(crew.code()))
    expect crew.ann.send(Server.membership.roster(crew.team_id)).people[0].is_facilitator
  })
}

test "a member can watch or leave, but can't promote themselves or change anyone else" {
  play(() => {
    crew = owls()
    (team_id, bo_id, cy_id) = (crew.team_id, crew.id_of("Bo"), crew.id_of("Cy"))
    for call in [
      Server.membership.set_facilitator(team_id, bo_id, true),
      Server.membership.set_watching(team_id, cy_id, true),
      Server.membership.remove(team_id, cy_id),
    ] {
      expect crew.bo.send(call) fails e and e.message == "Only a facilitator can do that."
    }

    crew.bo.send(Server.membership.set_watching(team_id, bo_id, true))
    crew.cy.send(Server.membership.remove(team_id, cy_id))
    people = crew.ann.send(Server.membership.roster(team_id)).people
    expect people.map(it => "{it.name} {it.is_watching}") == ["Ann false", "Bo true"]
  })
}

test "when two facilitators step down at once, one has to stay" {
  play(() => {
    crew = owls()
    crew.set_facilitator("Bo", true)
    both = [(copy crew.ann, crew.id_of("Ann")), (copy crew.bo, crew.id_of("Bo"))]
    replies = tasks.map_index(2, i => {
      both[i].0.post_call(Server.membership.set_facilitator(crew.team_id, both[i].1, false))
    })

    expect replies.count(reply => reply.status() == 200) == 1
    expect replies.count(reply => reply.contains("A team needs a facilitator.")) == 1
  })
}

// ## Through the page

test "a visitor follows a copied link, signs up, and appears in the team" with test_tabs {
  play(() => {
    crew = owls()
    ann = crew.ann.open_tab(crew.path("/people"))
    ann.click("Replace it…")
    ann.click("Replace")
    ann.click("Copy the link")
    expect (ann.copied() else "").ends_with("/join/{crew.code()}")

    al = open_tab("/join/{crew.code()}", browser: "Al's")
    join_by_form(al, "Al")
    expect al.texts(css("h1")) == ["Owls"]
    al.click("Join the team")
    expect al.address().starts_with(crew.path())
    wait(2s)
    expect ann.is_visible("4 people") and ann.texts(css(".teammate"))[0].starts_with("Al")
  })
}

test "a facilitator renames the team, hands it over and leaves" with test_tabs {
  play(() => {
    crew = owls()
    (ann, bo) = (crew.ann.open_tab(crew.path("/people")), crew.bo.open_tab(crew.path("/people")))
    for hidden in ["Options for Cy", "Copy the link", "Rename"] { expect not bo.is_visible(hidden) }
    ann.type("Team name", "Larks")
    for step in ["Rename", "Options for Ann", "Leave…", "Leave"] { ann.click(step) }
    expect ann.has_text(css("body"), "A team needs a facilitator. Make someone else one first.")

    for step in ["Options for Bo", "Make a facilitator", "Options for Cy", "Only watch"] {
      ann.click(step)
    }

    for step in ["Options for Ann", "Leave…", "Leave"] { ann.click(step) }
    wait(2s)
    expect ann.address() == "/"
    expect bo.texts(css(".brand")) == ["Larks"]
    expect bo.texts(css(".teammate small"))
      == ["Facilitator · plays cards", "Member · only watches"]
  })
}
