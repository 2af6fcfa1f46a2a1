// What a team can do once its facilitators' accounts are disabled.
import tasks
import test_tabs { css }
import server/scenarios { TestClient, wait }
import ./account { signed_in }
import ./crew { Crew, owls }
import ./main { play }
import ./membership
import ./people { disable, enable }
import ./queue

with scenarios

const offer = "Take over as facilitator"

test "a team whose facilitator is disabled can still reveal its cards" with test_tabs {
  play(() => {
    crew = owls()
    crew.add("Search")
    crew.play(1, [:size(3), :size(2), :size(2)])
    disable(crew.id_of("Ann"))
    bo = crew.bo.open_tab(crew.path())
    for step in [offer, "Reveal the cards"] { bo.click(step) }
    expect bo.is_visible("Settled at 5")
  })
}

// The facilitators' names, as Bo sees them.
fn facilitators(crew: Crew) -> List<Text> {
  everyone = crew.bo.send(Server.membership.roster(crew.team_id)).people
  everyone.filter(person => person.is_facilitator).map(person => person.name)
}

test "the first to press takes over, and the disabled facilitator keeps her place" with test_tabs {
  play(() => {
    crew = owls()
    crew.add("Search")
    crew.play(1, [:size(3), :size(2), :size(2)])
    (ann_id, taking_over) = (crew.id_of("Ann"), Server.takeover.accept(crew.team_id))
    (bo, cy) = (crew.bo.open_tab(crew.path()), crew.cy.open_tab(crew.path("/people")))
    expect not bo.is_visible(offer) and not cy.is_visible("Disabled")
    expect crew.bo.send(taking_over) fails e and e.kind is :forbidden

    disable(ann_id)
    wait(4s)
    expect cy.texts(css(".list > li")).map(row => row.contains("Disabled")) == [true, false, false]
    admin = signed_in("admin")
    expect admin.send(taking_over) fails e and e.kind is :not_found
    expect admin.send(Server.takeover.is_offered(crew.team_id)) fails e and e.kind is :not_found
    expect admin.send(Server.membership.accounts_of(crew.team_id)) fails e and e.kind is :not_found

    cy.click("Estimate")
    expect cy.has_text(css(".alert"), "Every facilitator's account is disabled")
    cy.set_network(:late_request(3s))
    cy.click(offer)
    bo.click(offer)
    cy.set_network(:ok)
    wait(5s)
    expect cy.has_text(css("body"), "You can't take over") and facilitators(crew) == ["Ann", "Bo"]
    expect not cy.is_visible(offer) and not bo.is_visible(offer)
    bo.click("Reveal the cards")
    expect bo.is_visible("Settled at 5")

    enable(ann_id)
    signed_in("Ann").send(Server.queue.add(crew.team_id, "Export"))
    cy.click("Team")
    expect facilitators(crew) == ["Ann", "Bo"] and not cy.is_visible("Disabled")
  })
}

test "a takeover waits until the last facilitator is disabled, and a watcher goes on watching" {
  play(() => {
    crew = owls()
    (cy_id, taking_over) = (crew.id_of("Cy"), Server.takeover.accept(crew.team_id))
    is_watching = each(false, true)
    crew.ann.send(crew.watching("Bo", is_watching))
    crew.ann.send(Server.membership.set_facilitator(crew.team_id, cy_id, true))
    disable(crew.id_of("Ann"))
    expect crew.bo.send(taking_over) fails e and e.kind is :forbidden
    disable(cy_id)
    crew.bo.send(taking_over)
    expect facilitators(crew) == ["Ann", "Bo", "Cy"]
    expect crew.bo.send(Server.membership.roster(crew.team_id)).people[1].is_watching == is_watching
  })
}

test "when two take over at once, just one becomes a facilitator" {
  set_time_limit(2m)
  play(() => {
    crew = owls()
    disable(crew.id_of("Ann"))
    rivals = [copy crew.bo, copy crew.cy]
    statuses = simulate(only: [], () => {
      tasks.map_index(2, i => rivals[i].post_call(Server.takeover.accept(crew.team_id)).status())
    })

    expect statuses.sorted() == [200, 403]
    expect facilitators(crew) == ["Ann", if statuses[0] == 200 { "Bo" } else { "Cy" }]
  })
}

type Fate = stays | disabled | enabled_again | steps_down | disabled_as_member | leaves

// Returns whether this facilitator can still run the team. The last one can't step down or leave.
fn meet(fate: Fate, facilitator: TestClient, team_id: Str, id: Str) -> Bool {
  has_gone = match fate {
    :steps_down | :disabled_as_member =>
      facilitator.post_call(Server.membership.set_facilitator(team_id, id, false)).status() == 200
    :leaves => facilitator.post_call(Server.membership.remove(team_id, id)).status() == 200
    else => false
  }

  if fate is :disabled | :enabled_again | :disabled_as_member { disable(id) }
  if fate is :enabled_again { enable(id) }
  not has_gone and fate is not (:disabled | :disabled_as_member)
}

test "whatever becomes of its facilitators, a member can take over just when none can run the team"
    with test_tabs {
  set_time_limit(2m)
  play(() => {
    crew = owls()
    (team_id, ann_id, cy_id) = (crew.team_id, crew.id_of("Ann"), crew.id_of("Cy"))
    crew.ann.send(Server.membership.set_facilitator(team_id, cy_id, true))
    crew.bo.send(crew.watching("Bo", each(false, true)))
    bo = crew.bo.open_tab(crew.path())
    cy_runs_it = meet(each(Fate.all), crew.cy, team_id, cy_id)
    ann_runs_it = meet(each(Fate.all), crew.ann, team_id, ann_id)
    is_stuck = not ann_runs_it and not cy_runs_it
    wait(4s)
    expect bo.is_visible(offer) == is_stuck
    if is_stuck { bo.click(offer) }
    expect crew.bo.post_call(Server.queue.add(team_id, "Search")).status()
      == if is_stuck { 200 } else { 403 }
  })
}
