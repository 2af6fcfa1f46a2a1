import test_tabs { css }
import server/scenarios { wait }
import ./crew { owls }
import ./main { play }

with scenarios

test "a member can't reword or remove a task, and nor can a screen that's out of date" {
  play(() => {
    crew = owls()
    crew.add("Search")
    rewording = crew.rewording(1, "X")
    removal = Server.wording.remove_task(Seen.of(crew.task(1).id))
    expect crew.bo.send(rewording) fails e and e.kind is :forbidden
    expect crew.bo.send(removal) fails e and e.kind is :forbidden

    crew.reword(1, "Fuzzy search")
    expect crew.ann.send(rewording) fails e and e.code == "changed_elsewhere"
    expect crew.ann.send(removal) fails e and e.code == "changed_elsewhere"
  })
}

test "a rewording takes away the size, and cards that were face down are never shown" {
  play(() => {
    crew = owls()
    crew.add("Search")
    crew.round(1, [:size(2), :size(2)])
    crew.reword(1, "Fuzzy search")
    expect crew.sizes() == [none] and crew.task(1).was_reworded

    crew.play(1, [:size(6), :size(6), :size(6)])
    late_reveal = crew.revealing(Seen.of(crew.task(1).id))
    crew.reword(1, "Exact search")
    crew.play(1, [:size(0)])
    expect crew.ann.send(late_reveal) fails e and e.message.contains("reworded")
    crew.round(1, [])
    expect crew.sizes() == [0] and crew.task(1).revealed?.votes.size == 1
  })
}

test "a stray space costs no size or card, and doesn't get round a split" {
  play(() => {
    crew = owls()
    crew.add("Search\nSearch\nSearch")
    crew.round(1, [:size(2)])
    crew.round(2, [:size(0), :size(5)])
    crew.play(3, [:size(2), :size(2)])
    number = each(1, 2, 3)
    as_it_was = crew.task(number)
    crew.reword(number, "Search ")
    expect crew.task(number) == as_it_was
  })
}

test "a stray space doesn't bring back words whose split wasn't heard" {
  play(() => {
    crew = owls()
    crew.add("Search")
    crew.round(1, [:size(0), :size(5)])
    crew.reword(1, "Fuzzy search")
    expect crew.reword(1, "Search ") fails e and e.message.contains("far apart")
  })
}

test "everyone's screen follows the table as a task is reworded and removed" with test_tabs {
  play(() => {
    crew = owls()
    crew.add("Search\nExport")
    (ann, bo) = (crew.ann.open_tab(crew.path()), crew.bo.open_tab(crew.path()))
    cy = crew.cy.open_tab(crew.path("?task=2"))
    ann.click(css(".entry-title", text: "Export"))
    expect ann.texts(css("h1")) == ["Export"] and bo.texts(css("h1")) == ["Search"]
    expect not cy.is_visible("Reword") and not cy.is_visible("Put it on the table")

    ann.click("Put it on the table")
    ann.click("Reword")
    ann.type("Title", "Export to CSV")
    ann.type("Details", "One row for each order")
    ann.click("Save")
    wait(2s)
    expect bo.texts(css("h1")) == ["Export to CSV"] and bo.is_visible("One row for each order")

    ann.click("Remove this task")
    ann.click("Remove")
    wait(2s)
    expect bo.texts(css("h1")) == ["Search"] and bo.texts(css(".entry-title")) == ["Search"]
    expect cy.is_visible("That task has been removed")
  })
}

test "saving the same words closes the editor, and keeps the size" with test_tabs {
  play(() => {
    crew = owls()
    crew.add("Search")
    crew.round(1, [:size(2)])
    ann = crew.ann.open_tab(crew.path())
    ann.click("Reword")
    ann.type("Details", "\n")
    ann.click("Save")
    expect not ann.is_visible("Save") and ann.is_visible("Settled at 3")
  })
}

test "the warning begins with a rewording that costs a card, and lasts until a revote"
    with test_tabs {
  play(() => {
    warning = "This task was reworded, so the earlier cards no longer count."
    crew = owls()
    crew.add("Search")
    crew.reword(1, "Find")
    bo = crew.bo.open_tab(crew.path())
    expect bo.texts(css("h1")) == ["Find"] and not bo.is_visible(warning)

    crew.play(1, [:size(2)])
    for title in ["Seek", "Look"] {
      crew.reword(1, title)
      wait(2s)
      expect bo.texts(css("h1")) == [title] and bo.is_visible(warning)
    }

    crew.round(1, [:unsure])
    crew.revote(1)
    wait(2s)
    expect bo.is_visible("0 of 3 cards played") and not bo.is_visible(warning)
  })
}
