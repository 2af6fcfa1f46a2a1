import test_tabs { css }
import server/scenarios { wait }
import ./crew { Crew, owls }
import ./main { play }

with scenarios

fn order(crew: Crew) -> List<Int> { crew.queue().entries.map(entry => entry.number) }

test "a list is queued whole or not at all" {
  play(() => {
    crew = owls()
    expect crew.add(" \n\u{a0}") fails e and e.message == "Enter a task's title."
    expect crew.add("Fine\n{"x".repeat(141)}") fails e and e.message.contains("140 characters")
    expect crew.add("Task\n".repeat(201)) fails e and e.message.contains("up to 200 tasks")
    expect order(crew).is_empty()
    crew.add("Task\n".repeat(200))
    expect order(crew).size == 200
  })
}

test "a task moves ahead of another, or to the end" {
  play(() => {
    crew = owls()
    crew.add("A\nB\nC")
    crew.ann.send(Server.queue.move(crew.team_id, 1, 3))
    expect order(crew) == [2, 1, 3]
    crew.ann.send(Server.queue.move(crew.team_id, 2, none))
    expect order(crew) == [1, 3, 2]
    expect crew.ann.send(Server.queue.move(crew.team_id, 2, 9)) fails e and e.kind is :invalid
    expect crew.ann.send(Server.queue.move(crew.team_id, 9, 2)) fails e and e.kind is :not_found
  })
}

test "a member can't change the queue" {
  play(() => {
    crew = owls()
    crew.add("A\nB")
    for call in [
      Server.queue.add(crew.team_id, "C"),
      Server.queue.move(crew.team_id, 1, none),
      Server.queue.put_on_table(crew.team_id, 2),
    ] {
      expect crew.bo.send(call) fails e and e.kind is :forbidden
    }
  })
}

// ## Through the page

test "a facilitator pastes a list and reorders it, as a member watches" with test_tabs {
  play(() => {
    crew = owls()
    (ann, bo) = (crew.ann.open_tab(crew.path()), crew.bo.open_tab(crew.path()))
    expect bo.is_visible("The queue is empty.") and not bo.is_visible("New tasks")
    ann.type("New tasks", "Search\n\n  Export  \nLogin")
    ann.set_network(each(:ok, :lost_reply(1)))
    ann.click("Add")
    wait(45s)
    expect bo.texts(css(".entry-title")) == ["Search", "Export", "Login"]
    expect ann.value("New tasks") == ""

    ann.focus(css(".entries li:last-child button"))
    for key in ["space", "up", "space"] { ann.press(key) }
    wait(2s)
    expect bo.texts(css(".entry-title")) == ["Search", "Login", "Export"]
  })
}
