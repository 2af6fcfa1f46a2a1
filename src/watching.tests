// What becomes of someone's face-down cards once they're only watching.
import calls { Seen }
import test_tabs { css }
import server/scenarios { wait }
import ./crew { owls, raised }
import ./main { play }
import ./membership
import ./room

with scenarios, test_tabs

test "someone who leaves takes their cards with them, but someone who starts watching doesn't" {
  play(() => {
    crew = owls()
    crew.add("Search")
    crew.play(1, [:size(1), :size(5), :size(6)])
    crew.bo.send(crew.watching("Bo", true))
    crew.ann.send(Server.membership.remove(crew.team_id, crew.id_of("Cy")))
    card = crew.playing(1, :size(2))
    expect crew.bo.send(card) fails e and e.message.contains("only watching")
    expect crew.cy.send(card) fails e and e.kind is :not_found

    _ = crew.cy.send(Server.membership.accept(crew.code()))
    crew.bo.send(crew.watching("Bo", false))
    expect crew.played(1) == ["Ann", "Bo"]
  })
}

test "a watcher's card counts, and they explain it, but sit out the next round" {
  play(() => {
    crew = owls()
    crew.add("A\nB")
    crew.play(1, [:size(2), :size(5), :size(2)])
    crew.bo.send(crew.playing(2, :size(5)))
    ann = crew.ann.open_tab(crew.path("/people"))
    for step in ["Options for Bo", "Only watch", "Estimate"] { ann.click(step) }
    expect ann.texts(css(".seat .name")) == ["Ann", "Bo", "Cy"]
    expect ann.texts(css(".seat small")) == ["Played", "Played", "Played"]

    ann.click("Reveal the cards")
    expect ann.is_visible("Far apart, from 3 to 13")
    expect ann.texts(css(".entry small"))
      == ["Needs another round", "Cards: 3 to 13", "1 card played"]
    bo = crew.bo.open_tab(crew.path())
    bo.type("Your reason", "It needs an index.")
    bo.click("Share")
    wait(2s)
    for step in ["Ann said it aloud", "Start another round"] { ann.click(step) }

    expect crew.bo.send(crew.playing(1, :size(5))) fails e and e.message.contains("only watching")
    crew.play(1, [:size(2)])
    crew.cy.send(crew.playing(1, :size(2)))
    wait(2s)
    expect ann.texts(css(".seat .name")) == ["Ann", "Cy"] and not bo.is_visible("Play 13")
    ann.click("Reveal the cards")
    expect ann.is_visible("Settled at 3")
  })
}

test "a watcher sees their own card and takes it back, but can't play or change one" {
  play(() => {
    crew = owls()
    crew.add("A\nB")
    for number in 1..=2 { crew.bo.send(crew.playing(number, :size(4))) }
    bo = crew.bo.open_tab(crew.path("/people"))
    for step in ["Options for Bo", "Only watch", "Estimate"] { bo.click(step) }
    expect bo.texts(css(".kept-card .size-chip")) == ["8"] and not bo.is_visible("Play 5")
    for other in [copy crew.ann, copy crew.cy] {
      expect other.send(Server.room.task(crew.team_id, 1)) is some(shown) and shown.my_card is none
    }

    expect crew.bo.send(crew.playing(1, :size(3))) fails e and e.message.contains("only watching")
    bo.click("Take it back")
    expect bo.texts(css(".seat .name")) == ["Ann", "Cy"] and not bo.is_visible("Take it back")
    expect crew.bo.send(crew.playing(1, :size(4))) fails e and e.message.contains("only watching")

    for step in ["Team", "Options for Bo", "Play cards"] { bo.click(step) }
    bo.visit(crew.path("?task=2"))
    expect raised(bo) == ["8"] and crew.played(1).is_empty()
  })
}

test "a watcher's card goes with a rewording, or with them, after a warning" {
  play(() => {
    crew = owls()
    crew.add("A\nB")
    for number in 1..=2 { crew.bo.send(crew.playing(number, :size(5))) }
    crew.ann.send(crew.watching("Bo", true))
    crew.reword(1, "A2")
    crew.cy.send(crew.playing(1, :size(2)))
    crew.round(1, [:size(2)])
    expect crew.sizes() == [2, none] and crew.task(1).revealed?.votes.size == 2
    expect crew.played(2) == ["Bo"]

    (verb, whose) = each(("Remove", "Their"), ("Leave", "Your"))
    tab = (if verb == "Leave" { crew.bo } else { crew.ann }).open_tab(crew.path("/people"))
    tab.click("Options for Bo")
    tab.click("{verb}…")
    expect tab.has_text(css("dialog"), "{whose} face-down cards will be thrown away.")
    tab.click(verb)
    expect crew.queue().entries[1].cards_played == 0
  })
}
