// What a team can do once its facilitators' accounts are disabled.
import test_tabs
import server/scenarios { TestClient, wait }
import ./account { signed_in }
import ./crew { owls }
import ./main { play }
import ./membership
import ./people
import ./queue

with scenarios

const offer = "Take over as facilitator"

fn disable(id: Str) {
  signed_in("admin").send(Server.people.set_disabled(id, true))
}

fn enable(id: Str) {
  signed_in("admin").send(Server.people.set_disabled(id, false))
}

test "a team whose facilitator is disabled can still reveal its cards" with test_tabs {
  play(() => {
    crew = owls()
    crew.add("Search")
    crew.play(1, [:size(3), :size(2), :size(2)])
    disable(crew.id_of("Ann"))
    bo = crew.bo.open_tab(crew.path())
    for step in [offer, "Reveal the cards"] { bo.click(step) }
    expect bo.is_visible("Settled at 5")
  })
}

type Fate = stays | disabled | enabled_again | steps_down | disabled_as_member | leaves

// Returns whether this facilitator can still run the team. The last one can't step down or leave.
fn meet(fate: Fate, facilitator: TestClient, team_id: Str, id: Str) -> Bool {
  has_gone = match fate {
    :steps_down | :disabled_as_member =>
      facilitator.post_call(Server.membership.set_facilitator(team_id, id, false)).status() == 200
    :leaves => facilitator.post_call(Server.membership.remove(team_id, id)).status() == 200
    else => false
  }

  if fate is :disabled | :enabled_again | :disabled_as_member { disable(id) }
  if fate is :enabled_again { enable(id) }
  not has_gone and fate is not (:disabled | :disabled_as_member)
}

test "whatever becomes of its facilitators, a member can take over just when none can run the team"
    with test_tabs {
  set_time_limit(2m)
  play(() => {
    crew = owls()
    (team_id, ann_id, cy_id) = (crew.team_id, crew.id_of("Ann"), crew.id_of("Cy"))
    crew.ann.send(Server.membership.set_facilitator(team_id, cy_id, true))
    crew.bo.send(Server.membership.set_watching(team_id, crew.id_of("Bo"), each(false, true)))
    bo = crew.bo.open_tab(crew.path())
    cy_runs_it = meet(each(Fate.all), crew.cy, team_id, cy_id)
    ann_runs_it = meet(each(Fate.all), crew.ann, team_id, ann_id)
    is_stuck = not ann_runs_it and not cy_runs_it
    wait(4s)
    expect bo.is_visible(offer) == is_stuck
    if is_stuck { bo.click(offer) }
    expect crew.bo.post_call(Server.queue.add(team_id, "Search")).status()
      == if is_stuck { 200 } else { 403 }
  })
}
