// The press that's stopped after a rewording, so that its player reads the new words.
import random
import test_tabs { BrowserTab, css }
import server/scenarios { wait }
import ./crew { Crew, owls, raised }
import ./main { play }

with scenarios, test_tabs

fn says_stopped(tab: BrowserTab) -> Bool { tab.has_text(css("body"), "has changed since") }

test "the first press after the wording changes on screen is stopped" {
  play(() => {
    crew = owls()
    crew.add("Search")
    bo = crew.bo.open_tab(crew.path())
    crew.reword(1, "Fuzzy search")
    wait(2s)
    bo.click("Play 5")
    expect crew.played(1).is_empty() and bo.has_text(css("body"), "has changed since")
    bo.click("Play 5")
    expect crew.played(1) == ["Bo"]
  })
}

test "a rewording after a reveal stops one press, for those who had the task on their screen" {
  play(() => {
    crew = owls()
    crew.add("Search")
    bo = crew.bo.open_tab(crew.path())
    crew.round(1, each([:size(0), :size(5)], [:size(3), :size(3)]))
    wait(2s)
    if each(false, true) { bo.reload() }
    crew.reword(1, "Search and replace")
    wait(2s)

    if each(false, true) { bo.double_click("Play 5") } else { bo.click("Play 5") }
    wait(1s)
    expect crew.played(1).is_empty() and says_stopped(bo)
    expect raised(bo).is_empty()
    bo.click("Play 5")
    expect crew.played(1) == ["Bo"] and not says_stopped(bo)
    crew.cy.open_tab(crew.path()).click("Play 5")
    expect crew.played(1) == ["Bo", "Cy"]
  })
}

test "a new round on the same words stops nothing, even on a screen that missed the reveal" {
  play(() => {
    crew = owls()
    crew.add("Search")
    bo = crew.bo.open_tab(crew.path())
    if each(false, true) { bo.hide() }
    crew.round(1, [:size(3), :size(3)])
    wait(2s)
    crew.revote(1)
    bo.show()
    wait(2s)
    bo.click("Play 5")
    expect crew.played(1) == ["Bo"]
  })
}

test "whoever rewords a task isn't stopped by their own words" {
  play(() => {
    crew = owls()
    crew.add("Search")
    if each(false, true) { crew.round(1, [:size(3)]) }
    ann = crew.ann.open_tab(crew.path())
    for title in ["Find", each("Find ", "Search")] {
      ann.click("Reword")
      ann.type("Title", title)
      ann.click("Save")
      wait(1s)
    }

    ann.click("Play 5")
    expect crew.played(1) == ["Ann"]
  })
}

test "a rewording clears the cards, and overtakes one that's on its way" {
  play(() => {
    crew = owls()
    crew.add("Search")
    crew.play(1, [:size(1)])
    bo = crew.bo.open_tab(crew.path())
    bo.set_network(:late_request(3s))
    bo.click("Play 5")
    crew.reword(1, "Fuzzy search")
    bo.set_network(:ok)
    wait(5s)
    expect bo.has_text(css("body"), "The task has been reworded, so that didn't count.")
    expect bo.has_text(css(".alert"), "reworded") and bo.is_visible("0 of 3 cards played")
    expect raised(bo).is_empty()
  })
}

test "a press that a rewording overtook is the one that's stopped" {
  play(() => {
    crew = owls()
    crew.add("Search")
    bo = crew.bo.open_tab(crew.path())
    bo.set_network(each(:offline, :late_request(1s), :late_request(3s)))
    bo.click("Play 5")
    crew.reword(1, "Find")
    wait(500ms)
    bo.set_network(:ok)
    wait(8s)
    expect crew.played(1).is_empty() and bo.has_text(css("body"), "so that didn't count")
    bo.click("Play 5")
    expect crew.played(1) == ["Bo"]
  })
}

// Ann and Bo only ever play 5, so that no split has to be heard.
test "a press is stopped just when the words have changed on that screen since the last" (
  seed: u32,
) {
  set_time_limit(5m)
  play(() => {
    crew = owls()
    crew.add("Search")
    bo = crew.bo.open_tab(crew.path())
    var rng = random.new(seed), is_unread = false
    for _ in 0..16 {
      task = crew.task(1)
      match rng.below(8) {
        0..=1 => {
          title: Text = ["Search", "Find"][rng.below(2)]
          crew.reword(1, title)
          if title != task.wording.title { is_unread = true }
        }
        2 if rng.below(2) == 0 => {
          bo.reload()
          is_unread = false
        }
        2 => for _ in 0..2 { bo.click("Hide my card while I share this screen") }
        _ if task.revealed is not none => crew.revote(1)
        3..=4 => crew.round(1, [:size(3)])
        else => {
          had_card = crew.played(1).has("Bo")
          bo.click("Play 5")
          expect says_stopped(bo) == is_unread
          expect crew.played(1).has("Bo") == if is_unread { had_card } else { not had_card }
          is_unread = false
        }
      }

      wait(2s)
    }
  })
}
