// What people are shown before and after a reveal.
import calls { Seen }
import test_tabs { css }
import server/scenarios { wait }
import ./account { joined }
import ./crew { owls }
import ./explaining
import ./main { play }
import ./membership
import ./rounds

with scenarios

test "close cards settle at the larger size, and the team moves on" with test_tabs {
  play(() => {
    crew = owls()
    crew.add("Search\nExport\nLogin")
    crew.round(2, [:size(0)])
    crew.play(1, [:size(3), :size(4), :unsure])
    (ann, bo) = (crew.ann.open_tab(crew.path()), crew.bo.open_tab(crew.path()))
    expect not bo.is_visible("Reveal the cards")
    ann.click("Reveal the cards")
    wait(2s)
    expect bo.is_visible("Settled at 8") and not bo.is_visible("Next task")
    expect bo.has_text(css(".outcome"), "the larger size stands")
    expect bo.texts(css(".pile .name")) == ["Ann", "Bo", "Cy"]
    expect bo.texts(css(".pile .face")) == ["5", "8", "?"]
    expect bo.texts(css(".pile.chosen .name")) == ["Bo"]
    expect bo.texts(css(".entry .size-chip")) == ["8", "1", "–"]

    ann.click("Next task")
    wait(2s)
    expect bo.texts(css("h1")) == ["Login"]
  })
}

test "a facilitator is asked before revealing early, and unsure cards settle nothing"
    with test_tabs {
  play(() => {
    crew = owls()
    crew.add("Search")
    ann = crew.ann.open_tab(crew.path())
    expect ann.is_disabled("Reveal the cards")
    ann.click("Play Unsure")
    ann.click("Reveal the cards")
    expect ann.is_visible("Still to play: Bo, Cy.")
    ann.click("Reveal anyway")
    expect ann.is_visible("Every card was unsure") and crew.sizes() == [none]
  })
}

test "a card that's taken back as the facilitator presses isn't left out unasked" with test_tabs {
  play(() => {
    crew = owls()
    crew.add("Search")
    crew.play(1, [:size(1), :size(1), :size(6)])
    ann = crew.ann.open_tab(crew.path())
    ann.set_network(:late_request(3s))
    ann.click("Reveal the cards")
    crew.cy.send(crew.playing(1, none))
    ann.set_network(:ok)
    wait(5s)
    expect crew.sizes() == [none] and ann.has_text(css("body"), "Someone else is still to play")

    ann.click("Reveal the cards")
    expect ann.is_visible("Still to play: Cy.")
    ann.click("Reveal anyway")
    expect crew.sizes() == [1]
  })
}

test "agreeing to go without one person's card doesn't cover another's" with test_tabs {
  play(() => {
    crew = owls()
    crew.add("Search")
    crew.play(1, [:size(1), :size(6)])
    ann = crew.ann.open_tab(crew.path())
    ann.click("Reveal the cards")
    crew.bo.send(crew.playing(1, none))
    wait(2s)
    expect ann.is_visible("Still to play: Cy.")
    ann.click("Reveal anyway")
    expect crew.sizes() == [none] and ann.has_text(css("body"), "Someone else is still to play")
  })
}

test "a reveal takes a facilitator and a card, and then closes the round" {
  play(() => {
    crew = owls()
    crew.add("Search")
    seen = Seen.of(crew.task(1).id)
    revealing = crew.revealing(seen)
    expect crew.ann.send(revealing) fails e and e.message == "Nobody has played a card yet."
    crew.play(1, [:size(2)])
    expect crew.bo.send(revealing) fails e and e.kind is :forbidden
    crew.ann.send(revealing)
    for call in [revealing, Server.rounds.play(seen, :size(6)), Server.rounds.play(seen, none)] {
      expect crew.ann.send(call) fails e and e.message.contains("already been revealed")
    }

    expect crew.sizes() == [2]
  })
}

test "a rewording takes away the size, and cards that were face down are never shown" {
  play(() => {
    crew = owls()
    crew.add("Search")
    crew.round(1, [:size(2), :size(2)])
    crew.reword(1, "Fuzzy search")
    expect crew.sizes() == [none] and crew.task(1).was_reworded

    crew.play(1, [:size(6), :size(6), :size(6)])
    late_reveal = crew.revealing(Seen.of(crew.task(1).id))
    crew.reword(1, "Exact search")
    crew.play(1, [:size(0)])
    expect crew.ann.send(late_reveal) fails e and e.message.contains("reworded")
    crew.round(1, [])
    expect crew.sizes() == [0] and crew.task(1).revealed?.votes.size == 1
  })
}

test "earlier rounds show their cards, reasons and old wording, latest first" with test_tabs {
  play(() => {
    crew = owls()
    crew.add("Search")
    crew.round(1, [:size(5), :size(0)])
    crew.bo.send(Server.explaining.explain(Seen.of(crew.task(1).id), "Titles only?"))
    crew.reword(1, "Search by title")
    crew.round(1, [:unsure])
    crew.revote(1)
    crew.round(1, [:size(1)])

    cy = crew.cy.open_tab(crew.path())
    expect cy.texts(css(".earlier-round h3"))
      == ["Every card was unsure", "Far apart, from 1 to 13"]
    expect cy.texts(css(".earlier-round .person")) == ["Unsure Ann", "1 Bo", "13 Ann"]
    expect cy.texts(css(".earlier-round p"))
      == ["Played on an old wording: “Search”", "Bo: “Titles only?”"]
  })
}

test "Next task goes on down the queue before it returns to a skipped task" with test_tabs {
  play(() => {
    crew = owls()
    crew.add("Search\nExport\nLogin")
    for number in 1..=3 { crew.round(number, [:unsure]) }
    ann = crew.ann.open_tab(crew.path())
    for title in ["Export", "Login", "Search"] {
      ann.click("Next task")
      expect ann.has_text(css("h1"), title)
    }
  })
}

test "a long name is shown whole at each stage of a round, even on a phone" with test_tabs {
  set_time_limit(2m)
  play(() => {
    crew = owls()
    crew.add("Search")
    newcomer = joined("Christopher_Fotheringham")
    _ = newcomer.send(Server.membership.accept(crew.code()))
    newcomer.send(crew.playing(1, :size(6)))
    (is_revealed, is_earlier) = each((false, false), (true, false), (true, true))
    if is_revealed { crew.round(1, [:size(0), :size(3), :unsure]) }
    if is_earlier { crew.reword(1, "Fuzzy search") }

    ann = crew.ann.open_tab(crew.path())
    expect ann.has_text(css("article"), "Christopher_Fotheringham")
    for width in [1280, 700, 360] {
      ann.resize(width, 800)
      expect not ann.overflows_horizontally(css("html, .name, .voice, .earlier-round"))
    }
  })
}
