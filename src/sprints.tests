import calls { Edit }
import csv
import test_tabs { css }
import server/scenarios { wait }
import ./account { signed_in }
import ./crew { Crew, owls, sprinting_owls }
import ./explaining
import ./main { play }
import ./wording

with scenarios

// Search and Login fit, with 13 and 5 points. Export has no size, and Billing's 8 don't fit.
fn sized_crew() -> Crew {
  crew = owls()
  crew.add("Search\nExport\nLogin\nBilling")
  for (number, step) in [(1, 5), (3, 3), (4, 4)] { crew.round(number, [:size(step)]) }
  crew
}

test "only a facilitator plans, and only the tasks that they saw" {
  play(() => {
    crew = sized_crew()
    as_it_was = crew.planning()
    expect crew.bo.send(as_it_was) fails e and e.kind is :forbidden
    crew.round(2, [:size(0)])
    expect crew.ann.send(as_it_was) fails e and e.message.contains("have changed")
    for _ in 0..2 { crew.ann.send(crew.planning()) }
    expect crew.ann.send(crew.planning()) fails e and e.message.starts_with("No settled task")
  })
}

test "a planned task can't be changed until it's put back, which happens once" {
  play(() => {
    crew = sized_crew()
    crew.ann.send(crew.planning())
    seen = Seen.of(crew.task(1).id)
    expect crew.reword(1, "Other") fails e and e.message.contains("planned")
    for call in [Server.explaining.start_next_round(seen), Server.wording.remove_task(seen)] {
      expect crew.ann.send(call) fails e and e.message.contains("planned")
    }

    putting_back = Server.sprints.put_back(crew.team_id, 1, 1)
    expect crew.bo.send(putting_back) fails e and e.kind is :forbidden
    crew.ann.send(putting_back)
    expect crew.ann.send(putting_back) fails e and e.message.contains("no longer in this sprint")
    expect crew.sizes() == [5, none, 4]
  })
}

test "a task can't be put back in a queue that's full" {
  play(() => {
    crew = sprinting_owls()
    crew.add("More\n".repeat(197))
    expect crew.ann.send(Server.sprints.put_back(crew.team_id, 1, 1)) fails e
      and e.message == "A queue holds up to 200 tasks. Plan or remove some first."
    expect crew.sprint(1).tasks.map(it => it.title) == ["A", "B", "C"] and crew.titles().size == 200
  })
}

test "a sprint keeps the capacity that it was planned with" {
  play(() => {
    crew = sized_crew()
    crew.ann.send(crew.planning())
    crew.set_capacity(3)
    expect crew.bo.send(Server.sprints.show(crew.team_id, none))?.capacity == 20
  })
}

test "a team plans two sprints, reads them back, and undoes one" with test_tabs {
  play(() => {
    crew = sized_crew()
    (ann, bo) = (crew.ann.open_tab(crew.path()), crew.bo.open_tab(crew.path()))
    expect not bo.is_visible("Plan a sprint…")
    bo.click("Sprints")
    expect bo.is_visible("No sprints yet")
    ann.click("Plan a sprint…")
    expect ann.is_visible("Plan a sprint of 2 tasks and 18 points?")
    expect ann.has_text(css("dialog"), "This passes over 1 task with no size.")
    ann.click("Plan it")
    wait(2s)
    expect bo.texts(css("h1")) == ["Sprint 1"] and bo.texts(css(".stats dd")) == ["2", "18", "20"]
    expect bo.texts(css(".planned-tasks tbody a")) == ["Search", "Login"]
    expect bo.texts(css(".planned-tasks tbody .size-chip")) == ["13", "5"]
      and not bo.is_visible("Put Login back")
    bo.click("Download CSV")
    expect bo.downloads()[0].text().lines()[1..]
      == ["1,Search,13,13,Not done,No", "3,Login,5,5,Not done,No"]

    ann.click("Estimate")
    expect ann.texts(css("h1")) == ["Export"] and ann.is_visible("8 of 20 points")
    for step in ["Plan a sprint…", "Plan it", "Earlier", "Later"] { ann.click(step) }
    expect ann.texts(css("h1")) == ["Sprint 2"]
    ann.click("Put Billing back")
    expect ann.texts(css("h1")) == ["Sprint 1"] and not ann.is_visible("Later")
  })
}

test "a download keeps a title whole, and doesn't let it run as a formula" with test_tabs {
  play(() => {
    crew = owls(:shirts)
    crew.add("Import, \"fast\"\n=SUM(A1)")
    for (number, step) in [(1, 3), (2, 4)] { crew.round(number, [:size(step)]) }
    crew.ann.send(crew.planning())
    crew.mark(1, [2])
    bo = crew.bo.open_tab(crew.path("/sprints"))
    expect bo.is_visible("8 of 13 points done")
    bo.click("Download CSV")
    expect csv.rows(bo.downloads()[0].text(), ',')[1..] == [
      ["1", `Import, "fast"`, "M", "5", "Not done", "No"],
      ["2", "'=SUM(A1)", "L", "8", "Done", "No"],
    ]
  })
}

test "anyone in the team marks a task done, which keeps it in its sprint" with test_tabs {
  play(() => {
    crew = sprinting_owls()
    crew.bo.send(crew.watching("Bo", true))
    path = crew.path("/sprints")
    (ann, bo, cy) = (crew.ann.open_tab(path), crew.bo.open_tab(path), crew.cy.open_tab(path))
    expect ann.is_visible("0 of 16 points done")
    bo.click("A is done")
    wait(1s)
    expect ann.is_visible("8 of 16 points done") and not ann.is_visible("Put A back")
    expect ["A", "B", "C"].map(title => ann.is_checked("{title} is done")) == [true, false, false]
    expect crew.ann.send(Server.sprints.put_back(crew.team_id, 1, 1)) fails e
      and e.message.contains("marked done")
    expect crew.velocity() is none

    cy.click("A is done")
    wait(1s)
    expect bo.is_visible("0 of 16 points done") and not bo.is_checked("A is done")
    ann.click("Put A back")
    expect crew.titles() == ["A", "D", "E", "F"] and ann.is_visible("0 of 8 points done")
  })
}

test "a mark counts once, and only from the team and on one of the sprint's tasks" {
  play(() => {
    crew = sprinting_owls()
    expect signed_in("admin").send(Server.sprints.mark(crew.team_id, 1, 1, true)) fails e
      and e.kind is :not_found
    expect crew.mark(1, [4]) fails e and e.message.contains("no longer in this sprint")
    expect crew.mark(2, [1]) fails e and e.message.contains("sprint is gone")

    crew.mark(1, [2, 2, 3])
    crew.cy.send(Server.sprints.mark(crew.team_id, 1, 2, false))
    expect crew.sprint(1).tasks.map(it => it.is_done) == [false, false, true]
  })
}

test "a tick shows at once, and goes back if its task has left the sprint" with test_tabs {
  play(() => {
    crew = sprinting_owls()
    bo = crew.bo.open_tab(crew.path("/sprints"))
    bo.set_network(:late_request(3s))
    bo.click("B is done")
    expect bo.is_checked("B is done") and not bo.is_checked("A is done")
    crew.ann.send(Server.sprints.put_back(crew.team_id, 1, 2))
    wait(5s)
    expect bo.has_text(css("body"), "no longer in this sprint")
    expect bo.is_visible("0 of 11 points done")
  })
}

test "every sprint is listed with its points, newest first, even on a phone" with test_tabs {
  play(() => {
    crew = sprinting_owls()
    crew.mark(1, [1, 3])
    crew.ann.send(crew.pulling(1, 4))
    crew.ann.send(crew.finishing(1))
    crew.round(6, [:size(0)])
    crew.ann.send(crew.planning())
    crew.ann.send(Server.sprints.put_back(crew.team_id, 2, 6))
    crew.ann.send(crew.pulling(2, 6))
    bo = crew.bo.open_tab(crew.path("/sprints"))
    crew.mark(2, [2, 6])
    wait(2s)
    expect bo.texts(css(".sprint-list tbody td")).chunks(5).map(row => row.join(", "))
      == ["Sprint 2, Open, 18, 1, 6", "Sprint 1, Finished, 16, 5, 11"]

    bo.resize(320, 640)
    bo.scroll_by(css("html"), 0.0, 2_000.0)
    bo.click(css(".sprint-list a", text: "Sprint 1"))
    expect bo.texts(css("h1")) == ["Sprint 1"] and bo.is_visible("11 of 21 points done")
    expect 0.0 <= bo.bounding_box(css("h1")).y < 640.0
    expect not bo.overflows_horizontally(css("html"))
    for cell in bo.bounding_boxes(css("tbody td")) { expect cell.x + cell.width <= 320.0 }
  })
}
