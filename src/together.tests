// What happens when several people act at once, or the server fails in the middle.
import calls { Edit, Seen }
import tasks
import server/scenarios
import ./crew { owls, sprinting_owls }
import ./main { play }
import ./sprints

with scenarios

test "when cards race a reveal, just those that were accepted are shown" {
  set_time_limit(2m)
  play(() => {
    crew = owls()
    crew.add("Search")
    crew.play(1, [:size(2)])
    racers = [
      (copy crew.bo, crew.playing(1, :size(6))),
      (copy crew.ann, crew.revealing(Seen.of(crew.task(1).id))),
      (copy crew.cy, crew.playing(1, :size(3))),
    ]

    accepted = simulate(only: [], () => {
      tasks.map_index(3, i => racers[i].0.post_call(racers[i].1).status() == 200)
    })

    names = (crew.task(1).revealed?.votes else []).map(vote => vote.name)
    expect ["Bo", "Ann", "Cy"].map(name => names.has(name)) == accepted and accepted[1]
    expect crew.sizes() == [if accepted[0] { none } else if accepted[2] { 3 } else { 2 }]
  })
}

test "when a card races a rewording, it never counts" {
  set_time_limit(2m)
  play(() => {
    crew = owls()
    crew.add("Search")
    card = crew.playing(1, :size(6))
    rewording = crew.rewording(1, "Search", details: "With typos")

    simulate(only: [], () => {
      _ = tasks.map_index(2, i => if i == 0 {
        crew.bo.post_call(card)
      } else {
        crew.ann.post_call(rewording)
      })
    })

    crew.round(1, [:size(1)])
    expect crew.sizes() == [1]
  })
}

test "when planning races a rewording, just one of them happens" {
  set_time_limit(2m)
  play(() => {
    crew = owls()
    crew.add("Search")
    crew.round(1, [:size(2)])
    (planning, rewording) = (crew.planning(), crew.rewording(1, "Fuzzy search"))

    replies = simulate(only: [], () => {
      tasks.map_index(2, i => if i == 0 {
        crew.ann.post_call(planning)
      } else {
        crew.ann.post_call(rewording)
      })
    })

    planned = crew.ann.send(Server.sprints.show(crew.team_id, none))?.tasks else []
    if replies[0].status() == 200 {
      expect replies[1].contains("has been planned") and crew.sizes().is_empty()
      expect planned.map(task => "{task.title} {task.points}") == ["Search 3"]
    } else {
      expect replies[0].contains("have changed") and replies[1].status() == 200
      expect planned.is_empty() and crew.sizes() == [none]
    }
  })
}

test "a reveal happens whole or not at all, even if the server crashes or its disk fails" {
  set_time_limit(2m)
  play(() => {
    crew = owls()
    crew.add("Search")
    crew.play(1, [:size(2), :size(3)])
    revealing = crew.revealing(Seen.of(crew.task(1).id))
    _ = simulate(() => crew.ann.post_call(revealing))

    // If the connection was cut, a slow disk may still be saving it, and no read shows that yet.
    scenarios.wait(30s)
    if crew.task(1).revealed is none {
      expect crew.played(1) == ["Ann", "Bo"]
      crew.ann.send(revealing)
    }

    expect crew.sizes() == [3] and crew.task(1).revealed?.votes.size == 2
  })
}

test "when marks race a finish, the record has just those that were accepted" {
  set_time_limit(2m)
  play(() => {
    crew = sprinting_owls()
    crew.mark(1, [1])
    racers = [
      (copy crew.bo, Server.sprints.mark(crew.team_id, 1, 2, true)),
      (copy crew.ann, crew.finishing(1)),
      (copy crew.cy, Server.sprints.mark(crew.team_id, 1, 1, false)),
    ]

    accepted = simulate(only: [], () => {
      tasks.map_index(3, i => racers[i].0.post_call(racers[i].1).status() == 200)
    })

    // Either mark stops the finish, and the finish stops both marks.
    is_finished = accepted[1]
    expect accepted == [not is_finished, is_finished, not is_finished]
    expect crew.sprint(1).tasks.map(it => it.is_done) == [is_finished, not is_finished, false]
    expect crew.velocity() == if is_finished { some((8, 1)) } else { none }
  })
}

test "a finish happens whole or not at all, even if the server crashes or its disk fails" {
  set_time_limit(2m)
  play(() => {
    crew = sprinting_owls()
    crew.mark(1, [1])
    finishing = crew.finishing(1)
    _ = simulate(() => crew.ann.post_call(finishing))

    scenarios.wait(30s)  // A slow disk may still be saving it.
    if crew.sprint(1).finished_at is none {
      expect crew.titles() == ["D", "E", "F"] and crew.velocity() is none
      crew.ann.send(finishing)
    }

    expect crew.titles() == ["B", "C", "D", "E", "F"] and crew.velocity() == (8, 1)
    expect crew.queue().entries.map(it => it.carried_from) == [1, 1, none, none, none]
  })
}
