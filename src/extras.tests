import calls { Edit }
import tasks
import test_tabs { css }
import server/scenarios { wait }
import ./crew { Crew, owls, sprinting_owls }
import ./explaining
import ./main { play }
import ./room
import ./rounds
import ./sprints

with scenarios

// A sprint's titles, with a plus on each extra.
fn titles_in(crew: Crew, sprint: Int) -> List<Text> {
  crew.sprint(sprint).tasks.map(it => if it.is_extra { "+{it.title}" } else { it.title })
}

test "an extra has to fit beside what isn't done, but a mark can always be taken off" {
  play(() => {
    crew = sprinting_owls()
    expect crew.ann.send(crew.pulling(1, 4)) fails e and e.message.contains("21 points")
    crew.mark(1, [1])
    unsized = Seen.of(Candidate { number: 6, wording: Wording { title: "F" }, size: 0 })
    expect crew.ann.send(Server.extras.pull_in(crew.team_id, 1, unsized)) fails e
      and e.message.contains("no size")

    pulling = crew.pulling(1, 4)
    expect crew.bo.send(pulling) fails e and e.kind is :forbidden
    crew.ann.send(pulling)
    expect crew.ann.send(pulling) fails e and e.message.contains("no longer in the queue")
    expect crew.ann.send(crew.pulling(1, 5)) fails e and e.message.contains("21 points")
    crew.mark(1, [3])
    crew.ann.send(crew.pulling(1, 5))
    crew.bo.send(Server.sprints.mark(crew.team_id, 1, 1, false))
    expect crew.sprint(1).tasks.filter(it => not it.is_done).sum(it => it.points) == 26

    crew.mark(1, [1, 2, 3, 4, 5])
    crew.ann.send(crew.finishing(1))
    expect titles_in(crew, 1) == ["A", "B", "C", "+D", "+E"] and crew.titles() == ["F"]
  })
}

test "an extra may fill the capacity that the sprint was planned with, whatever the team's is now" {
  play(() => {
    crew = sprinting_owls()
    crew.set_capacity(each(0, 99))
    crew.add("G\nH")
    for (number, step) in [(6, 2), (7, 0), (8, 0)] { crew.round(number, [:size(step)]) }
    for number in [6, 7] { crew.ann.send(crew.pulling(1, number)) }
    expect crew.ann.send(crew.pulling(1, 8)) fails e and e.message.contains("21 points")
  })
}

test "an extra leaves the table as a planned task does, and can be put back like one" {
  play(() => {
    crew = sprinting_owls()
    crew.ann.send(Server.sprints.put_back(crew.team_id, 1, 1))
    crew.ann.send(Server.queue.put_on_table(crew.team_id, 4))
    for number in [4, 5] {
      crew.ann.send(crew.pulling(1, number))
      expect crew.queue().on_table == 6
      crew.ann.send(Server.sprints.put_back(crew.team_id, 1, number))
    }

    crew.ann.send(crew.pulling(1, 1))
    expect titles_in(crew, 1) == ["B", "C", "+A"] and crew.titles() == ["E", "D", "F"]
  })
}

type Change = size | title | details

test "an extra is refused if its wording or size isn't what the facilitator saw" {
  play(() => {
    crew = sprinting_owls()
    crew.mark(1, [1])
    stale = crew.pulling(1, 4)
    change = each(Change.size, :title, :details)
    match change {
      :size => crew.revote(4)
      :title => crew.reword(4, "D2")
      :details => crew.reword(4, "D", details: "On phones too")
    }

    crew.round(4, [:size(if change is :size { 2 } else { 3 })])
    expect crew.ann.send(stale) fails e and e.message.contains("wording or size has changed")
    crew.ann.send(crew.pulling(1, 4))
  })
}

test "a sprint holds up to 200 tasks" {
  set_time_limit(3m)
  play(() => {
    crew = owls()
    crew.set_capacity(999)
    crew.add("Small\n".repeat(199))
    for number in 1..=201 {
      if number == 200 {
        crew.ann.send(crew.planning())
        crew.add("Last\nOne too many")
      }

      seen = Seen.of(room.RoundId { team_id: crew.team_id, task: number, round: 1 })
      crew.ann.send(Server.rounds.play(seen, :size(0)))
      crew.ann.send(crew.revealing(seen))
    }

    crew.ann.send(crew.pulling(1, 200))
    expect crew.ann.send(crew.pulling(1, 201)) fails e and e.message.contains("up to 200 tasks")
  })
}

test "the queue names the sprint that carried a task over last, and not the highest" {
  play(() => {
    crew = sprinting_owls()
    crew.ann.send(crew.planning())
    crew.ann.send(crew.finishing(2))
    crew.mark(1, [1, 2, 3])
    crew.ann.send(crew.pulling(1, 5))
    crew.ann.send(crew.finishing(1))
    expect crew.titles() == ["E", "D", "F"] and titles_in(crew, 1) == ["A", "B", "C", "+E"]
    expect crew.queue().entries.map(it => it.carried_from) == [1, 2, none]
  })
}

test "when two extras race for the last of the capacity, just one gets in" {
  set_time_limit(2m)
  play(() => {
    crew = sprinting_owls()
    crew.mark(1, [1])
    pulls = [crew.pulling(1, 4), crew.pulling(1, 5)]
    replies = simulate(only: [], () => tasks.map_index(2, i => crew.ann.post_call(pulls[i])))
    winner = replies.find_where(reply => reply.status() == 200) else panic("neither got in")
    expect replies[1 - winner].contains("21 points")
    expect titles_in(crew, 1) == ["A", "B", "C", if winner == 0 { "+D" } else { "+E" }]
  })
}

test "a facilitator picks an extra on the sprint's screen, and everyone sees it" with test_tabs {
  play(() => {
    crew = sprinting_owls()
    (ann, bo) = (crew.ann.open_tab(crew.path("/sprints")), crew.bo.open_tab(crew.path("/sprints")))
    expect not bo.is_visible("Pull in a task…")
    ann.click("Pull in a task…")
    expect ann.texts(css("dialog .wording")) == ["D", "E"]
    expect ann.texts(css("dialog .size-chip")) == ["5", "8"]
    ann.click("Pull in D")
    expect ann.is_visible("That would leave 21 points to do, and the sprint's capacity is 20.")

    bo.click("A is done")
    wait(2s)
    expect ann.is_visible("It has 8 points to do, and a capacity of 20.")
    ann.click("Pull in D")
    wait(2s)
    expect not ann.is_visible("Pull a task into Sprint 1")
    expect bo.texts(css(".planned-tasks td:has(.badge)")) == ["D Extra"]
      and bo.is_visible("8 of 21 points done")
    bo.click("Download CSV")
    expect bo.downloads()[0].text().lines()[1..]
      == ["1,A,8,8,Done,No", "2,B,5,5,Not done,No", "3,C,3,3,Not done,No", "4,D,5,5,Not done,Yes"]
  })
}

test "a press from a screen that hasn't caught up with a new size is refused" with test_tabs {
  play(() => {
    crew = sprinting_owls()
    crew.mark(1, [1])
    crew.set_facilitator("Cy", true)
    ann = crew.ann.open_tab(crew.path("/sprints"))
    ann.click("Pull in a task…")
    ann.set_network(:offline)
    crew.cy.send(Server.explaining.start_next_round(Seen.of(crew.task(4).id)))
    crew.round(4, [:size(2)])
    expect ann.texts(css("dialog .size-chip")) == ["5", "8"]
    ann.click("Pull in D")
    ann.set_network(:ok)
    wait(5s)
    expect ann.has_text(css("body"), "wording or size has changed")
    expect titles_in(crew, 1) == ["A", "B", "C"]
  })
}
