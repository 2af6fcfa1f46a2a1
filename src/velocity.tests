import calls { Edit, Seen }
import test_tabs { css }
import server/scenarios { kill, start, wait }
import ./crew { Crew, owls, sprinting_owls }
import ./main { play }
import ./room { RoundId }
import ./rounds
import ./sprints
import ./teams

with scenarios

test "the velocity is the mean of the three highest-numbered finished sprints, rounded down" {
  play(() => {
    crew = owls()

    // The steps of each sprint's tasks. The points done are 20, 0, 13, 16 and 8.
    planned: List<List<Int>> = [[5, 3, 1], [3, 2], [5, 0], [4, 4], [4]]
    var added = 0
    for steps in planned {
      for step in steps {
        crew.add("Task")
        added += 1
        crew.round(added, [:size(step)])
      }

      crew.ann.send(crew.planning())
    }

    done: List<List<Int>> = [[1, 2, 3], [], [6], [8, 9], [10]]
    for i, tasks in done { crew.mark(i + 1, tasks) }
    expect crew.velocity() is none
    for (sprint, expected) in [(2, (0, 1)), (3, (6, 2)), (4, (9, 3)), (1, (9, 3))] {
      crew.ann.send(crew.finishing(sprint))
      expect crew.velocity() == expected
    }

    listed = crew.bo.send(Server.sprints.list(crew.team_id))
    expect listed.map(it => (it.number, it.is_finished, it.done))
      == [(5, false, 8), (4, true, 16), (3, true, 13), (2, true, 0), (1, true, 20)]
    expect crew.sprint(2).tasks.map(it => it.is_done) == [false, false]

    figures = (crew.queue(), [1, 2, 3, 4, 5].map(number => crew.sprint(number)))
    kill()
    start([])
    expect crew.velocity() == (9, 3) and crew.bo.send(Server.sprints.list(crew.team_id)) == listed
    expect (crew.queue(), [1, 2, 3, 4, 5].map(number => crew.sprint(number))) == figures

    other_id = crew.ann.send(Server.teams.create("Larks", :fibonacci, 20))
    expect crew.ann.send(Server.velocity.show(other_id)) is none
  })
}

test "everyone sees the velocity, and a facilitator can make it the capacity" with test_tabs {
  play(() => {
    crew = sprinting_owls()
    (ann, bo) = (crew.ann.open_tab(crew.path()), crew.bo.open_tab(crew.path()))
    crew.mark(1, [1, 2, 3])
    for task in [4, 5] { crew.ann.send(crew.pulling(1, task)) }
    crew.mark(1, [4, 5])
    wait(2s)
    expect bo.count(css(".velocity")) == 0
    crew.ann.send(crew.finishing(1))
    wait(2s)
    expect crew.bo.send(Server.sprints.list(crew.team_id))
        .map(it => (it.planned, it.extra, it.done))
      == [(16, 13, 29)]
    expect bo.is_visible("Velocity: 29, from 1 sprint") and bo.is_visible("0 of 20 points")
    expect not bo.is_visible("Use 29 as capacity")
    expect crew.bo.send(Server.teams.set_capacity(crew.team_id, Edit.of(20, 29))) fails e
      and e.kind is :forbidden

    ann.click("Use 29 as capacity")
    wait(2s)
    expect bo.is_visible("0 of 29 points") and not ann.is_visible("Use 29 as capacity")
  })
}

type Meanwhile = finish | capacity

test "a late press sets the figure that was seen, but doesn't undo a newer capacity"
    with test_tabs {
  play(() => {
    crew = sprinting_owls()
    crew.mark(1, [1])
    crew.ann.send(crew.finishing(1))
    crew.ann.send(crew.planning())
    ann = crew.ann.open_tab(crew.path())
    ann.set_network(:late_request(5s))
    ann.click("Use 8 as capacity")
    meanwhile = each(Meanwhile.finish, :capacity)
    if meanwhile is :finish { crew.ann.send(crew.finishing(2)) } else { crew.set_capacity(30) }
    wait(10s)
    expect (crew.queue().capacity, crew.velocity())
      == if meanwhile is :finish { (8, some((4, 2))) } else { (30, some((8, 1))) }
  })
}

test "a velocity above the largest capacity is shown, and the button offers that largest"
    with test_tabs {
  set_time_limit(3m)
  play(() => {
    crew = owls(scale: :doubling)
    crew.set_capacity(9_999)
    crew.add("Large\n".repeat(157))
    for task in 1..=157 {
      seen = Seen.of(RoundId { team_id: crew.team_id, task, round: 1 })
      crew.ann.send(Server.rounds.play(seen, :size(6)))
      crew.ann.send(crew.revealing(seen))
    }

    crew.ann.send(crew.planning())
    for task in 1..=157 {
      if task == 157 { crew.ann.send(crew.pulling(1, task)) }
      crew.mark(1, [task])
    }

    crew.ann.send(crew.finishing(1))
    crew.set_capacity(20)
    ann = crew.ann.open_tab(crew.path())
    expect ann.is_visible("Velocity: 10048, from 1 sprint")
    ann.click("Use 9999 as capacity")
    expect crew.queue().capacity == 9_999
  })
}
