// A screen that's shared with the team mustn't give away its owner's card.
import test_tabs { css }
import server/scenarios
import ./crew { owls }
import ./main { play }

with scenarios, test_tabs

const switch = "Hide my card while I share this screen"

test "a shared screen still hides the card after a reload" {
  play(() => {
    crew = owls()
    crew.add("Search")
    crew.play(1, [:size(4)])
    ann = crew.ann.open_tab(crew.path())
    ann.click(switch)
    ann.reload()
    expect ann.count(css(".hand [aria-pressed=true]")) == 0
    ann.click(switch)
    expect ann.texts(css(".hand [aria-pressed=true]")) == ["8"]
  })
}

test "a shared screen leaves no focus ring on the card" {
  play(() => {
    crew = owls()
    crew.add("Search")
    ann = crew.ann.open_tab(crew.path())
    ann.click(switch)
    if ann.is_visible("Play 8") { ann.press_in("Play 8", "enter") }
    expect ann.count(css(".hand :focus")) == 0
  })
}
