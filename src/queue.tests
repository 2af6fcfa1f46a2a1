import calls { Edit }
import random
import test_server { NetworkMode }
import test_tabs { css }
import server/scenarios { wait }
import ./crew { Crew, owls }
import ./main { play }
import ./teams

with scenarios

fn order(crew: Crew) -> List<Int> { crew.queue().entries.map(entry => entry.number) }

test "a list is queued whole or not at all" {
  play(() => {
    crew = owls()
    expect crew.add(" \n\u{a0}") fails e and e.message == "Enter a task's title."
    expect crew.add("Fine\n{"x".repeat(141)}") fails e and e.message.contains("140 characters")
    expect crew.add("Task\n".repeat(201)) fails e and e.message.contains("up to 200 tasks")
    expect order(crew).is_empty()
    crew.add("Task\n".repeat(200))
    expect order(crew).size == 200
  })
}

test "a line that only looks empty is skipped too" {
  play(() => {
    crew = owls()
    crew.add("Search\n\u{200b}\n \u{2060} \nExport")
    expect crew.queue().entries.map(entry => entry.title) == ["Search", "Export"]
  })
}

test "a task moves ahead of another, or to the end" {
  play(() => {
    crew = owls()
    crew.add("A\nB\nC")
    crew.ann.send(Server.queue.move(crew.team_id, 1, 3))
    expect order(crew) == [2, 1, 3]
    crew.ann.send(Server.queue.move(crew.team_id, 2, none))
    expect order(crew) == [1, 3, 2]
    expect crew.ann.send(Server.queue.move(crew.team_id, 2, 9)) fails e and e.kind is :invalid
    expect crew.ann.send(Server.queue.move(crew.team_id, 9, 2)) fails e and e.kind is :not_found
  })
}

test "a member can't change the queue" {
  play(() => {
    crew = owls()
    crew.add("A\nB")
    for call in [
      Server.queue.add(crew.team_id, "C"),
      Server.queue.move(crew.team_id, 1, none),
      Server.queue.put_on_table(crew.team_id, 2),
    ] {
      expect crew.bo.send(call) fails e and e.kind is :forbidden
    }

    raising = Server.teams.set_capacity(crew.team_id, Edit.of(20, 99))
    expect crew.bo.send(raising) fails e and e.kind is :forbidden
  })
}

// ## Through the page

test "a facilitator pastes a list and reorders it, as a member watches" with test_tabs {
  play(() => {
    crew = owls()
    (ann, bo) = (crew.ann.open_tab(crew.path()), crew.bo.open_tab(crew.path()))
    expect bo.is_visible("The queue is empty.") and not bo.is_visible("New tasks")
    ann.type("New tasks", "Search\n\n  Export  \nLogin")
    ann.set_network(each(:ok, :lost_reply(1)))
    ann.click("Add")
    wait(45s)
    expect bo.texts(css(".entry-title")) == ["Search", "Export", "Login"]
    expect ann.value("New tasks") == ""

    ann.focus(css(".entries li:last-child button"))
    for key in ["space", "up", "space"] { ann.press(key) }
    wait(2s)
    expect bo.texts(css(".entry-title")) == ["Search", "Login", "Export"]
  })
}

test "a title that's entered while the last is being saved is a task of its own" with test_tabs {
  play(() => {
    crew = owls()
    ann = crew.ann.open_tab(crew.path())
    ann.set_network(:late_reply(3s))
    ann.focus("New tasks")
    for key in ["a", "enter", "b", "enter", "c"] { ann.press(key) }
    wait(5s)
    ann.press("enter")
    expect crew.queue().entries.map(entry => entry.title) == ["a", "b", "c"]
  })
}

test "what's entered is queued, in order, whatever the network does" (seed: u32) with test_tabs {
  set_time_limit(2m)
  play(() => {
    crew = owls()
    ann = crew.ann.open_tab(crew.path())
    ann.focus("New tasks")
    modes: List<NetworkMode> = [
      :late_request(2s),
      :late_reply(3s),
      :lost_request(1),
      :lost_reply(1),
    ]
    var rng = random.new(seed), typed = ""
    ann.set_network(modes[rng.below(modes.size)])
    for _ in 0..6 {
      for _ in 0..=rng.below(2) {
        letter = if rng.below(2) == 0 { "a" } else { "b" }
        ann.press(letter)
        typed += letter
        wait(500ms * rng.below(3))
      }

      ann.press("enter")
      typed += "\n"
    }

    wait(45s)
    expect crew.queue().entries.map(entry => "{entry.title}\n").join("") == typed
    expect ann.value("New tasks") == ""

    // Nothing that was saved comes back as unsent.
    settled = ann.texts(css("body"))
    ann.reload()
    expect ann.value("New tasks") == "" and ann.texts(css("body")) == settled
  })
}

test "titles that can't be saved stay in the field, in order" with test_tabs {
  play(() => {
    crew = owls()
    ann = crew.ann.open_tab(crew.path())
    ann.set_network(:offline)
    ann.focus("New tasks")
    for key in ["a", "enter", "b", "enter", "c"] { ann.press(key) }
    wait(2m)
    ann.set_network(:ok)
    if each(false, true) { ann.reload() } else { wait(1m) }
    expect ann.value("New tasks") == "a\nb\nc"
    ann.click("Add")
    expect crew.queue().entries.map(entry => entry.title) == ["a", "b", "c"]
  })
}

test "a list that's refused stays to be mended, and a double click adds it once" with test_tabs {
  play(() => {
    crew = owls()
    ann = crew.ann.open_tab(crew.path())
    list: Text = "Search\n{"x".repeat(141)}"
    ann.type("New tasks", list)
    ann.click("Add")
    expect ann.has_text(css("body"), "140 characters") and ann.value("New tasks").trim() == list

    ann.type("New tasks", "Search")
    ann.set_network(:late_reply(1s))
    ann.double_click("Add")
    wait(3s)
    expect order(crew) == [1] and not ann.has_text(css("body"), "Enter a task's title.")
    ann.click("Add")
    expect ann.has_text(css("body"), "Enter a task's title.") and ann.value("New tasks") == ""
  })
}

test "titles that are saved as the facilitator leaves don't come back as unsent" with test_tabs {
  play(() => {
    crew = owls()
    ann = crew.ann.open_tab(crew.path())
    ann.set_network(:late_reply(3s))
    ann.focus("New tasks")
    for key in ["a", "enter", "b", "enter"] { ann.press(key) }
    ann.click("Sprints")
    wait(10s)
    ann.click("Estimate")
    expect ann.texts(css(".entry-title")) == ["a", "b"] and ann.value("New tasks") == ""
  })
}

test "the queue shows what fits, and follows the capacity" with test_tabs {
  play(() => {
    crew = owls()
    crew.add("Thirteen\nSplit\nFive\nEight\nTwo\nBegun\nUntouched")
    for (number, step) in [(1, 5), (3, 3), (4, 4), (5, 1)] { crew.round(number, [:size(step)]) }
    crew.round(2, [:size(0), :size(6)])
    crew.play(6, [:size(0), :size(0)])
    (ann, bo) = (crew.ann.open_tab(crew.path()), crew.bo.open_tab(crew.path()))
    expect bo.is_visible("18 of 20 points") and not bo.is_visible("Change capacity")
    expect bo.is_visible("Fitting: 2 · Left out: 2 · To size: 3")
    expect bo.texts(css(".entry small")) == [
      "Fits",
      "Needs another round",
      "Cards: 1 to 21",
      "Fits",
      "Doesn't fit",
      "Would fit if moved up",
      "2 cards played",
      "No cards yet",
    ]
    expect bo.texts(css(".cut-line + a .entry-title")) == ["Eight"]
    for (part, width) in [("[title=Thirteen]", 13), ("[title=Five]", 5), (".spare", 2)] {
      expect bo.attribute(css(".meter {part}"), "style") == "flex-grow: {width};"
    }

    ann.click("Change capacity")
    ann.type("Capacity in points", "26")
    ann.click("Save")
    wait(2s)
    expect bo.is_visible("26 of 26 points") and bo.texts(css(".entry small"))[5] == "Doesn't fit"
    expect bo.is_visible("Fitting: 3 · Left out: 1 · To size: 3")
    expect bo.texts(css(".cut-line + a .entry-title")) == ["Two"]
  })
}

test "with a capacity of 0, nothing fits and nothing can be planned" with test_tabs {
  play(() => {
    crew = owls()
    crew.add("Search")
    crew.round(1, [:size(3)])
    ann = crew.ann.open_tab(crew.path())
    ann.click("Change capacity")
    ann.type("Capacity in points", "0")
    ann.click("Save")
    expect ann.is_visible("0 of 0 points")
    expect ann.is_visible("Fitting: 0 · Left out: 1 · To size: 0")
    expect ann.texts(css(".cut-line")) == ["Capacity runs out here"]
    expect ann.texts(css(".cut-line + a small")) == ["Doesn't fit"]
    expect ann.is_disabled("Plan a sprint…")
  })
}

test "the table passes over a settled task, and takes a new one when it's empty" with test_tabs {
  play(() => {
    crew = owls()
    crew.add("A\nB\nC")
    crew.round(2, [:size(3)])
    bo = crew.bo.open_tab(crew.path())
    expect bo.texts(css("h1")) == ["A"]
    crew.remove_task(1)
    wait(2s)
    expect bo.texts(css("h1")) == ["C"]

    crew.remove_task(3)
    wait(2s)
    expect bo.texts(css("h1")) == ["Nothing is on the table"]
    expect bo.texts(css(".entry-title")) == ["B"]
    crew.add("D")
    wait(2s)
    expect bo.texts(css("h1")) == ["D"] and crew.queue().on_table == 4
  })
}
