// What becomes of someone's face-down cards once they're only watching.
import calls { Seen }
import test_tabs { css }
import server/scenarios { wait }
import ./crew { owls }
import ./main { play }
import ./rounds

with scenarios, test_tabs

test "a watcher's card counts, and they explain it, but sit out the next round" {
  play(() => {
    crew = owls()
    crew.add("A\nB")
    crew.play(1, [:size(2), :size(5), :size(2)])
    crew.bo.send(Server.rounds.play(Seen.of(crew.task(2).id), :size(5)))
    ann = crew.ann.open_tab(crew.path("/people"))
    for step in ["Options for Bo", "Only watch", "Estimate"] { ann.click(step) }
    expect ann.texts(css(".seat .name")) == ["Ann", "Bo", "Cy"]
    expect ann.texts(css(".seat small")) == ["Played", "Played", "Played"]

    ann.click("Reveal the cards")
    expect ann.is_visible("Far apart, from 3 to 13")
    expect ann.texts(css(".entry small")) == ["Needs another round", "1 card played"]
    bo = crew.bo.open_tab(crew.path())
    bo.type("Your reason", "It needs an index.")
    bo.click("Share")
    wait(2s)
    for step in ["Ann said it aloud", "Start another round"] { ann.click(step) }

    expect crew.bo.send(Server.rounds.play(Seen.of(crew.task(1).id), :size(5))) fails e
      and e.message.contains("only watching")
    crew.play(1, [:size(2)])
    crew.cy.send(Server.rounds.play(Seen.of(crew.task(1).id), :size(2)))
    wait(2s)
    expect ann.texts(css(".seat .name")) == ["Ann", "Cy"] and not bo.is_visible("Play 13")
    ann.click("Reveal the cards")
    expect ann.is_visible("Settled at 3")
  })
}
