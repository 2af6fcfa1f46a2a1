import tasks
import test_tabs { css }
import server/scenarios { stored_rows, wait }
import ./crew { Crew, sprinting_owls }
import ./main { play }
import ./teams

with scenarios

// A sprint's tasks, each with its points and a tick if it's done.
fn points_and_marks(crew: Crew, sprint: Int) -> List<Text> {
  crew.sprint(sprint).tasks.map(it => "{it.title} {it.points}{if it.is_done { " ✓" } else { "" }}")
}

test "what isn't done goes to the top of the queue, in order, and the sprint is closed" {
  play(() => {
    crew = sprinting_owls()
    crew.mark(1, [1])
    finishing = crew.finishing(1)
    expect crew.bo.send(finishing) fails e and e.kind is :forbidden
    crew.ann.send(finishing)
    expect crew.titles() == ["B", "C", "D", "E", "F"] and crew.sizes() == [3, 2, 3, 4, none]
    expect crew.queue().points_used == 13 and crew.queue().on_table == 6
    expect crew.velocity() == (8, 1)
    expect crew.bo.send(Server.sprints.list(crew.team_id))
      == [sprints.Totals { number: 1, is_finished: true, planned: 16, extra: 0, done: 8 }]

    for call in [
      Server.sprints.mark(crew.team_id, 1, 2, true),
      Server.sprints.mark(crew.team_id, 1, 1, false),
      Server.sprints.put_back(crew.team_id, 1, 1),
      Server.sprints.put_back(crew.team_id, 1, 2),
      crew.pulling(1, 4),
      crew.finishing(1),
    ] {
      expect crew.ann.send(call) fails e and e.message.contains("has been finished")
    }

    expect points_and_marks(crew, 1) == ["A 8 ✓", "B 5", "C 3"]
    expect crew.reword(1, "A2") fails e and e.message.contains("no longer in the queue")
    expect crew.task(1).revealed?.votes.size == 1
  })
}

test "nothing that becomes of a carried task changes the record" {
  play(() => {
    crew = sprinting_owls()
    crew.mark(1, [1])
    crew.ann.send(crew.finishing(1))
    record = crew.sprint(1)
    wait(1h)
    crew.reword(2, "B2")
    crew.round(2, [:size(5)])
    crew.revote(3)
    expect crew.sprint(1) == record
    crew.remove_task(3)
    crew.ann.send(crew.planning())
    crew.mark(2, [2, 4])
    crew.ann.send(crew.finishing(2))
    expect points_and_marks(crew, 2) == ["B2 13 ✓", "D 5 ✓"]
      and points_and_marks(crew, 1) == ["A 8 ✓", "B 5", "C 3"]
    expect crew.sprint(1).finished_at == record.finished_at and crew.velocity() == (13, 2)
  })
}

test "a sprint with nothing done stays, and keeps its number" {
  play(() => {
    crew = sprinting_owls()
    crew.ann.send(crew.finishing(1))
    crew.ann.send(crew.planning())
    expect points_and_marks(crew, 1) == ["A 8", "B 5", "C 3"]
      and points_and_marks(crew, 2) == points_and_marks(crew, 1)
    expect crew.sprint(1).finished_at is not none and crew.sprint(2).finished_at is none
  })
}

test "a finish is refused if the tasks or the marks aren't the ones that were seen" {
  play(() => {
    crew = sprinting_owls()
    crew.mark(1, [1])
    stale = crew.finishing(1)
    crew.ann.send(
      each(
        Server.sprints.mark(crew.team_id, 1, 2, true),
        Server.sprints.mark(crew.team_id, 1, 1, false),
        Server.sprints.put_back(crew.team_id, 1, 3),
      )
    )

    expect crew.ann.send(stale) fails e and e.message.contains("have changed")
    expect crew.sprint(1).finished_at is none
  })
}

test "a finish that would overfill the queue changes nothing, and says by how much" {
  play(() => {
    crew = sprinting_owls()
    crew.add("More\n".repeat(196))
    expect crew.ann.send(crew.finishing(1)) fails e and e.message.contains("2 tasks too many")
    crew.mark(1, [1])
    before = (crew.sprint(1), crew.queue())
    expect crew.ann.send(crew.finishing(1)) fails e and e.message.contains("1 task too many")
    expect (crew.sprint(1), crew.queue()) == before

    crew.remove_task(6)
    crew.ann.send(crew.finishing(1))
    expect crew.titles().size == 200 and crew.titles()[..3] == ["B", "C", "D"]
  })
}

test "when two facilitators finish a sprint at once, one is refused" {
  set_time_limit(2m)
  play(() => {
    crew = sprinting_owls()
    crew.set_facilitator("Cy", true)
    crew.mark(1, [1, 2])
    (racers, finishing) = ([copy crew.ann, copy crew.cy], crew.finishing(1))
    replies = simulate(only: [], () => tasks.map_index(2, i => racers[i].post_call(finishing)))
    expect replies.count(reply => reply.status() == 200) == 1
    expect replies.count(reply => reply.contains("has been finished")) == 1
    expect crew.titles() == ["C", "D", "E", "F"]
  })
}

test "a finished sprint goes with its team" {
  play(() => {
    crew = sprinting_owls()
    crew.ann.send(crew.finishing(1))
    expect stored_rows("records").size == 1 and stored_rows("carried_from").size == 3
    crew.ann.send(Server.teams.delete(crew.team_id, "Owls"))
    expect stored_rows()
      .all(row => row.table is not ("sprints" | "records" | "carried_from" | "tasks"))
  })
}

test "a facilitator is asked first, and then everyone sees the record" with test_tabs {
  play(() => {
    crew = sprinting_owls()
    wait(48h)
    (ann, bo) = (crew.ann.open_tab(crew.path("/sprints")), crew.bo.open_tab(crew.path("/sprints")))
    expect not bo.is_visible("Finish the sprint…")
    ann.click("A is done")
    ann.click("Finish the sprint…")
    expect ann.is_visible("Finish Sprint 1?")
      and ann.is_visible(
        "1 task of 8 points is done, and 2 tasks of 8 points go back to the queue."
          + " This can't be undone."
      )

    ann.click("Finish it")
    crew.reword(2, "B2")
    wait(2s)
    for tab in [ann, bo] {
      expect tab.has_text(css("hgroup"), "Finished Mar 3, 2027")
      expect tab.texts(css(".planned-tasks tbody a")) == ["A", "B", "C"]
      expect tab.texts(css(".planned-tasks tbody .size-chip")) == ["8", "5", "3"]
      expect tab.texts(css(".planned-tasks tbody .badge"))
        == ["Done", "Carried over", "Carried over"]
      expect tab.count(css(".planned-tasks tbody input, .planned-tasks tbody button")) == 0
      expect tab.is_visible("8 of 16 points done") and not tab.is_visible("Finish the sprint…")
    }

    bo.click("Download CSV")
    expect bo.downloads()[0].text().lines() == [
      "Task,Title,Size,Points,Status,Extra",
      "1,A,8,8,Done,No",
      "2,B,5,5,Carried over,No",
      "3,C,3,3,Carried over,No",
    ]

    bo.click("A")
    expect bo.is_visible("Settled at 8")
  })
}

test "an answer is refused if a mark was made while the question was open" with test_tabs {
  play(() => {
    crew = sprinting_owls()
    crew.mark(1, [1])
    ann = crew.ann.open_tab(crew.path("/sprints"))
    ann.click("Finish the sprint…")
    crew.mark(1, [2])
    wait(2s)
    ann.click("Finish it")
    expect ann.has_text(css("body"), "The sprint's tasks or marks have changed.")
    expect crew.sprint(1).finished_at is none

    ann.click("Finish the sprint…")
    expect ann.has_text(css("dialog"), "2 tasks of 13 points are done, and 1 task of 3 points goes")
    ann.click("Finish it")
    expect crew.titles() == ["C", "D", "E", "F"]
  })
}

test "the queue names the sprint that last carried a task over" with test_tabs {
  play(() => {
    crew = sprinting_owls()
    crew.mark(1, [1])
    crew.ann.send(crew.finishing(1))
    bo = crew.bo.open_tab(crew.path())
    expect bo.texts(css(".entry-title")) == ["B", "C", "D", "E", "F"]
    expect bo.is_visible("13 of 20 points")
    carried = "Carried over from Sprint 1"
    expect bo.texts(css(".entry small"))
      == ["Fits", carried, "Fits", carried, "Fits", "Doesn't fit", "No cards yet"]

    // Neither a rewording nor being put back is a carrying over.
    crew.ann.send(crew.planning())
    crew.ann.send(Server.sprints.put_back(crew.team_id, 2, 2))
    crew.reword(2, "B2")
    crew.ann.send(crew.finishing(2))
    expect crew.titles() == ["C", "D", "B2", "E", "F"]
    expect crew.queue().entries.map(it => it.carried_from) == [2, 2, 1, none, none]

    crew.remove_task(3)
    expect stored_rows("carried_from").size == 2
  })
}
