import calls { Edit, Seen }
import random
import test_tabs { BrowserTab, css }
import server/scenarios { kill, start, wait }
import ../share/cards { Card }
import ./crew { Crew, owls }
import ./main { play }
import ./queue

with scenarios

// A settled at 8 on 5, 8 and 8. B had 3, 5 and 13, and C had 2, 8 and unsure. D has no cards.
fn estimating_owls() -> Crew {
  crew = owls()
  crew.add("A\nB\nC\nD")
  crew.round(1, [:size(3), :size(4), :size(4)])
  crew.round(2, [:size(2), :size(3), :size(5)])
  crew.round(3, [:size(1), :size(4), :unsure])
  crew
}

// What each row of the queue says under its title, once the tab has caught up.
fn rows(tab: BrowserTab) -> List<Text> {
  wait(2s)
  List.filled_by(tab.count(css(".entry")), i => {
    tab.texts(css(".entries li:nth-child({i + 1}) small")).join(" / ")
  })
}

fn total_line(tab: BrowserTab) -> List<Text> { tab.texts(css(".tally + .range-total")) }

const b_row = "Needs another round / Cards: 3 to 13"
const c_row = "Needs another round / Cards: 2 to 8"
const b_and_c = "2 tasks to size may add 5 to 21 points"

test "everyone sees the ranges, and a sprint takes only what's settled" with test_tabs {
  play(() => {
    crew = estimating_owls()
    crew.cy.send(crew.watching("Cy", true))
    tabs = [copy crew.ann, copy crew.bo, copy crew.cy].map(person => person.open_tab(crew.path()))
    for tab in tabs {
      expect rows(tab) == ["Fits", b_row, c_row, "No cards yet"]
      expect total_line(tab) == [b_and_c] and tab.is_visible("8 of 20 points")
    }

    tabs[0].click("Plan a sprint…")
    tabs[0].click("Plan it")
    expect crew.sprint(1).tasks.map(task => (task.title, task.points)) == [("A", 8)]
    expect rows(tabs[2]) == [b_row, c_row, "No cards yet"] and total_line(tabs[2]) == [b_and_c]

    crew.mark(1, [1])
    crew.ann.send(crew.finishing(1))
    expect crew.velocity() == (8, 1)
  })
}

test "a range follows each reveal, and goes when the task settles" with test_tabs {
  play(() => {
    crew = estimating_owls()
    bo = crew.bo.open_tab(crew.path())
    crew.revote(2)
    expect rows(bo)[1] == "No cards yet this round / Cards: 3 to 13" and total_line(bo) == [b_and_c]

    crew.round(2, [:size(2), :size(3), :size(4)])
    expect rows(bo)[1] == "Needs another round / Cards: 3 to 8"
    expect total_line(bo) == ["2 tasks to size may add 5 to 16 points"]

    crew.revote(2)
    crew.round(2, [:size(3), :size(3), :size(4)])
    expect rows(bo) == ["Fits", "Fits", c_row, "No cards yet"] and bo.is_visible("16 of 20 points")
    expect total_line(bo) == ["1 task to size may add 2 to 8 points"]
  })
}

test "a round of unsure cards gives no range, and takes none away" with test_tabs {
  play(() => {
    crew = estimating_owls()
    crew.round(4, [:unsure, :unsure, :unsure])
    crew.revote(3)
    crew.round(3, [:unsure, :unsure, :unsure])
    bo = crew.bo.open_tab(crew.path())
    expect rows(bo) == ["Fits", b_row, c_row, "Needs another round"] and total_line(bo) == [b_and_c]
  })
}

test "a task that's being estimated again has a range, and can't be planned" with test_tabs {
  play(() => {
    crew = estimating_owls()
    crew.revote(1)
    ann = crew.ann.open_tab(crew.path())
    expect rows(ann) == ["No cards yet this round / Cards: 5 to 8", b_row, c_row, "No cards yet"]
    expect total_line(ann) == ["3 tasks to size may add 10 to 29 points"]
    expect ann.is_visible("0 of 20 points") and ann.is_disabled("Plan a sprint…")
    expect crew.ann.send(crew.planning()) fails e and e.message.starts_with("No settled task fits")
  })
}

test "ends that are the same are written once" with test_tabs {
  play(() => {
    crew = estimating_owls()
    bo = crew.bo.open_tab(crew.path())
    for task in [2, 3] { crew.remove_task(task) }
    expect rows(bo) == ["Fits", "No cards yet"] and total_line(bo).is_empty()

    crew.round(4, [:size(0)])
    crew.revote(4)
    expect rows(bo) == ["Fits", "No cards yet this round / Cards: 1"]
    expect total_line(bo) == ["1 task to size may add 1 point"]
  })
}

test "a range is written as on the team's cards, and lasts through a restart" with test_tabs {
  play(() => {
    crew = owls(scale: :shirts)
    crew.add("A")
    crew.round(1, [:size(1), :size(3), :size(5)])
    if each(false, true) {
      kill()
      start([])
    }

    bo = crew.bo.open_tab(crew.path())
    expect rows(bo) == ["Needs another round / Cards: XS to XL"]
    expect total_line(bo) == ["1 task to size may add 2 to 13 points"]
  })
}

test "the total counts a range below where the capacity runs out, and suits a phone"
    with test_tabs {
  set_time_limit(2m)
  play(() => {
    crew = owls(scale: :doubling)
    crew.add("Too large\n{"Unbroken".repeat(17)}")
    crew.round(1, [:size(6)])
    crew.round(2, [:size(4), :size(6)])
    crew.ann.send(Server.queue.put_on_table(crew.team_id, 2))
    ann = crew.ann.open_tab(crew.path())
    ann.resize(360, 800)
    expect rows(ann) == ["Doesn't fit", "Needs another round / Cards: 16 to 64"]
    expect total_line(ann) == ["1 task to size may add 16 to 64 points"]
    expect not ann.overflows_horizontally(css("html, .entry, .capacity"))
  })
}

test "a face-down card neither gives a range nor changes one" with test_tabs {
  play(() => {
    crew = estimating_owls()
    crew.revote(2)
    for task in [2, 4] { crew.play(task, [:size(0), :size(6)]) }
    bo = crew.bo.open_tab(crew.path())
    expect rows(bo) == ["Fits", "2 cards played / Cards: 3 to 13", c_row, "2 cards played"]
    expect total_line(bo) == [b_and_c]
  })
}

test "cards on old wording give no range" with test_tabs {
  play(() => {
    crew = estimating_owls()
    bo = crew.bo.open_tab(crew.path())
    crew.reword(1, "A2")
    crew.reword(2, "B", details: "With typos")
    crew.reword(3, " C ")  // These are the same words.
    expect rows(bo) == ["No cards yet", "No cards yet", c_row, "No cards yet"]
    expect total_line(bo) == ["1 task to size may add 2 to 8 points"]

    crew.round(1, [:size(0), :size(2)])
    crew.round(2, [:unsure])
    expect rows(bo)[..2] == ["Needs another round / Cards: 1 to 3", "Needs another round"]
  })
}

test "a task that goes back to earlier words has their range, and no size" with test_tabs {
  play(() => {
    crew = estimating_owls()
    crew.reword(1, "A2")
    if each(false, true) { crew.round(1, [:size(0), :size(6)]) }
    crew.reword(1, each("A", "A\u{200b} "))
    bo = crew.bo.open_tab(crew.path())
    expect rows(bo)[0] == "No cards yet this round / Cards: 5 to 8"
      and bo.is_visible("0 of 20 points")
  })
}

test "a row with a range says that there are no cards yet this round" with test_tabs {
  play(() => {
    crew = owls()
    crew.add("Search")
    bo = crew.bo.open_tab(crew.path())
    expect rows(bo) == ["No cards yet"]
    crew.round(1, [:size(3)])
    crew.revote(1)
    expect rows(bo) == ["No cards yet this round / Cards: 5"]
    bo.click("Play 8")
    expect rows(bo) == ["1 card played / Cards: 5"]
    crew.reword(1, "Find")
    expect rows(bo) == ["No cards yet"]
  })
}

test "whatever has happened to a task, its row never denies the cards that it shows" (seed: u32)
    with test_tabs {
  set_time_limit(2m)
  play(() => {
    crew = owls()
    crew.add("Search")
    bo = crew.bo.open_tab(crew.path())
    var rng = random.new(seed)
    for _ in 0..10 {
      card: Card = [Card.size(3), :unsure][rng.below(2)]
      match rng.below(4) {
        0 => crew.reword(1, ["Search", "Find"][rng.below(2)])
        _ if crew.task(1).revealed is not none => crew.revote(1)
        1 => crew.play(1, [card])
        else => crew.round(1, [card])
      }

      row = copy rows(bo)[0]
      is_unplayed = crew.task(1).revealed is none and crew.played(1).is_empty()
      has_range = row.contains("Cards:")
      expect row.starts_with("No cards yet") == is_unplayed
      expect row.contains("this round") == (is_unplayed and has_range)
    }
  })
}
