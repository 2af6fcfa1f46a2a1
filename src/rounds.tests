import test_tabs { css }
import server/scenarios { kill, start, wait }
import ./crew { owls, raised }
import ./main
import ./membership
import ./wording

with scenarios

test "a card that arrives after a rewording is refused, even if the words were changed back" {
  main.play(() => {
    crew = owls()
    crew.add("Search")
    late_card = crew.playing(1, :size(2))
    crew.reword(1, "Fuzzy search")
    expect crew.bo.send(late_card) fails e and e.message.contains("didn't count")
    crew.reword(1, "Search")
    expect crew.bo.send(late_card) fails e and e.message.contains("didn't count")
    expect crew.played(1).is_empty()
  })
}

test "a card that arrives after its task was removed doesn't land on the next one" {
  main.play(() => {
    crew = owls()
    crew.add("Search")
    seen = Seen.of(crew.task(1).id)
    crew.ann.send(Server.wording.remove_task(seen))
    crew.add("Export")
    expect crew.bo.send(Server.rounds.play(seen, :size(2))) fails e and e.kind is :not_found
    expect crew.queue().entries.map(entry => entry.cards_played) == [0]
  })
}

test "cards outlast a restart, and a save of the same words" {
  main.play(() => {
    crew = owls()
    crew.add("Search")
    crew.play(1, [:size(1), :unsure])
    kill()
    start([])
    crew.reword(1, "Search")
    expect crew.played(1) == ["Ann", "Bo"] and crew.task(1).my_card == :size(1)
  })
}

test "someone who leaves takes their cards with them, but someone who starts watching doesn't" {
  main.play(() => {
    crew = owls()
    crew.add("Search")
    crew.play(1, [:size(1), :size(5), :size(6)])
    crew.bo.send(crew.watching("Bo", true))
    crew.ann.send(Server.membership.remove(crew.team_id, crew.id_of("Cy")))
    card = crew.playing(1, :size(2))
    expect crew.bo.send(card) fails e and e.message.contains("only watching")
    expect crew.cy.send(card) fails e and e.kind is :not_found

    _ = crew.cy.send(Server.membership.accept(crew.code()))
    crew.bo.send(crew.watching("Bo", false))
    expect crew.played(1) == ["Ann", "Bo"]
  })
}

// ## Through the page

test "a member plays, changes and takes back a card that nobody else sees" with test_tabs {
  main.play(() => {
    crew = owls()
    crew.add("Search")
    (ann, bo) = (crew.ann.open_tab(crew.path()), crew.bo.open_tab(crew.path()))
    bo.click("Play 3")
    bo.click("Play 13")
    wait(2s)
    expect raised(bo) == ["13"]
    expect raised(ann).is_empty()
    expect ann.texts(css(".seat small")) == ["Thinking", "Played", "Thinking"]
    expect ann.is_visible("1 of 3 cards played") and not ann.has_text(css(".felt"), "13")

    bo.click("Play 13")
    wait(2s)
    expect ann.is_visible("0 of 3 cards played")
  })
}

test "a rewording clears the cards, and overtakes one that's on its way" with test_tabs {
  main.play(() => {
    crew = owls()
    crew.add("Search")
    crew.play(1, [:size(1)])
    bo = crew.bo.open_tab(crew.path())
    bo.set_network(:late_request(3s))
    bo.click("Play 5")
    crew.reword(1, "Fuzzy search")
    bo.set_network(:ok)
    wait(5s)
    expect bo.has_text(css("body"), "The task has been reworded, so that didn't count.")
    expect bo.has_text(css(".alert"), "reworded") and bo.is_visible("0 of 3 cards played")
    expect raised(bo).is_empty()
  })
}

test "a shared screen doesn't show its owner's card, and a watcher has no cards" with test_tabs {
  main.play(() => {
    crew = owls()
    crew.add("Search")
    crew.ann.send(crew.watching("Cy", true))
    ann = crew.ann.open_tab(crew.path())
    ann.click("Hide my card while I share this screen")
    crew.ann.open_tab(crew.path()).click("Play 8")
    wait(2s)
    expect raised(ann).is_empty() and crew.task(1).my_card == :size(4)
    expect ann.is_visible("1 of 2 cards played")
    expect not crew.cy.open_tab(crew.path()).is_visible("Play 8")
  })
}

test "a T-shirt size says how many points it takes up" with test_tabs {
  main.play(() => {
    crew = owls(:shirts)
    crew.add("Search")
    ann = crew.ann.open_tab(crew.path())
    ann.click("Play L")
    expect ann.texts(css(".hand [aria-pressed=true] small")) == ["8 points"]
    crew.round(1, [])
    wait(2s)
    expect ann.is_visible("Settled at L") and ann.is_visible("8 of 20 points")
  })
}

test "the first press after the wording changes on screen is stopped" with test_tabs {
  main.play(() => {
    crew = owls()
    crew.add("Search")
    bo = crew.bo.open_tab(crew.path())
    crew.reword(1, "Fuzzy search")
    wait(2s)
    bo.click("Play 5")
    expect crew.played(1).is_empty() and bo.has_text(css("body"), "has changed since")
    bo.click("Play 5")
    expect crew.played(1) == ["Bo"]
  })
}
