// What a team can do once its facilitators' accounts are disabled.
import test_tabs
import server/scenarios
import ./account { signed_in }
import ./crew { owls }
import ./main { play }
import ./people

with scenarios

const offer = "Take over as facilitator"

fn disable(id: Str) {
  signed_in("admin").send(Server.people.set_disabled(id, true))
}

test "a team whose facilitator is disabled can still reveal its cards" with test_tabs {
  play(() => {
    crew = owls()
    crew.add("Search")
    crew.play(1, [:size(3), :size(2), :size(2)])
    disable(crew.id_of("Ann"))
    bo = crew.bo.open_tab(crew.path())
    for step in [offer, "Reveal the cards"] { bo.click(step) }
    expect bo.is_visible("Settled at 5")
  })
}
