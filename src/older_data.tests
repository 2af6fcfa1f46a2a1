// before_finishing/ is the data folder of a scene that was played on the last release whose sprints
// couldn't be finished. It has what `sprinting_owls` makes.
import server/scenarios { stored_rows, wait }
import ./account { signed_in }
import ./crew { Crew }
import ./main { play_on }
import ./sprints { Totals }
import ./teams

const older_files = embed "before_finishing/"

test "a sprint from an earlier release is open, with nothing done, and can be finished"
    with scenarios {
  paths: List<Text> = older_files.map(file => "data/{file.0}")
  play_on(List.filled_by(paths.size, i => (paths[i][..], older_files[i].1[..])), () => {
    wait(48h)  // Every scene sends the same request keys, and the store keeps those for a day.
    ann = signed_in("Ann")
    team_id = copy ann.send(Server.teams.mine())[0].id
    crew = Crew { team_id, ann, bo: signed_in("Bo"), cy: signed_in("Cy") }
    open = Totals { number: 1, is_finished: false, planned: 16, extra: 0, done: 0 }
    expect ann.send(Server.sprints.list(team_id)) == [open] and crew.velocity() is none

    crew.mark(1, [1])
    ann.send(crew.finishing(1))
    expect crew.titles() == ["B", "C", "D", "E", "F"] and crew.queue().points_used == 13
    expect crew.queue().entries.map(it => it.carried_from) == [1, 1, none, none, none]
    expect ann.send(Server.sprints.list(team_id)) == [Totals { ..open, is_finished: true, done: 8 }]
    expect crew.velocity() == (8, 1)

    ann.send(Server.teams.delete(team_id, "Owls"))
    expect stored_rows("sprints").is_empty() and stored_rows("records").is_empty()
  })
}
