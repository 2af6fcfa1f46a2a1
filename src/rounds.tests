// Which cards and reveals the server accepts. hand.tests has how a page sends the cards.
import test_tabs { css }
import server/scenarios { kill, start, wait }
import ./crew { owls, raised }
import ./main
import ./wording

with scenarios

// ## Playing a card

test "a card that arrives after a rewording is refused, even if the words were changed back" {
  main.play(() => {
    crew = owls()
    crew.add("Search")
    late_card = crew.playing(1, :size(2))
    crew.reword(1, "Fuzzy search")
    expect crew.bo.send(late_card) fails e and e.message.contains("didn't count")
    crew.reword(1, "Search")
    expect crew.bo.send(late_card) fails e and e.message.contains("didn't count")
    expect crew.played(1).is_empty()
  })
}

test "a card that arrives after its task was removed doesn't land on the next one" {
  main.play(() => {
    crew = owls()
    crew.add("Search")
    seen = Seen.of(crew.task(1).id)
    crew.ann.send(Server.wording.remove_task(seen))
    crew.add("Export")
    expect crew.bo.send(Server.rounds.play(seen, :size(2))) fails e and e.kind is :not_found
    expect crew.queue().entries.map(entry => entry.cards_played) == [0]
  })
}

test "cards outlast a restart, and a save of the same words" {
  main.play(() => {
    crew = owls()
    crew.add("Search")
    crew.play(1, [:size(1), :unsure])
    kill()
    start([])
    crew.reword(1, "Search")
    expect crew.played(1) == ["Ann", "Bo"] and crew.task(1).my_card == :size(1)
  })
}

// ## The reveal

test "a reveal takes a facilitator and a card, and then closes the round" {
  main.play(() => {
    crew = owls()
    crew.add("Search")
    seen = Seen.of(crew.task(1).id)
    revealing = crew.revealing(seen)
    expect crew.ann.send(revealing) fails e and e.message == "Nobody has played a card yet."
    crew.play(1, [:size(2)])
    expect crew.bo.send(revealing) fails e and e.kind is :forbidden
    crew.ann.send(revealing)
    for call in [revealing, Server.rounds.play(seen, :size(6)), Server.rounds.play(seen, none)] {
      expect crew.ann.send(call) fails e and e.message.contains("already been revealed")
    }

    expect crew.sizes() == [2]
  })
}

test "a facilitator is asked before revealing early, and unsure cards settle nothing"
    with test_tabs {
  main.play(() => {
    crew = owls()
    crew.add("Search")
    ann = crew.ann.open_tab(crew.path())
    expect ann.is_disabled("Reveal the cards")
    ann.click("Play Unsure")
    ann.click("Reveal the cards")
    expect ann.is_visible("Still to play: Bo, Cy.")
    ann.click("Reveal anyway")
    expect ann.is_visible("Every card was unsure") and crew.sizes() == [none]
  })
}

test "a card that's taken back as the facilitator presses isn't left out unasked" with test_tabs {
  main.play(() => {
    crew = owls()
    crew.add("Search")
    crew.play(1, [:size(1), :size(1), :size(6)])
    ann = crew.ann.open_tab(crew.path())
    ann.set_network(:late_request(3s))
    ann.click("Reveal the cards")
    crew.cy.send(crew.playing(1, none))
    ann.set_network(:ok)
    wait(5s)
    expect crew.sizes() == [none] and ann.has_text(css("body"), "Someone else is still to play")

    ann.click("Reveal the cards")
    expect ann.is_visible("Still to play: Cy.")
    ann.click("Reveal anyway")
    expect crew.sizes() == [1]
  })
}

test "agreeing to go without one person's card doesn't cover another's" with test_tabs {
  main.play(() => {
    crew = owls()
    crew.add("Search")
    crew.play(1, [:size(1), :size(6)])
    ann = crew.ann.open_tab(crew.path())
    ann.click("Reveal the cards")
    crew.bo.send(crew.playing(1, none))
    wait(2s)
    expect ann.is_visible("Still to play: Cy.")
    ann.click("Reveal anyway")
    expect crew.sizes() == [none] and ann.has_text(css("body"), "Someone else is still to play")
  })
}
