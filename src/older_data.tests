// before_finishing/ is the data folder of a scene that was played on the last release whose sprints
// couldn't be finished. It has what `sprinting_owls` makes.
import calls { Seen }
import server/scenarios { stored_rows, wait }
import ./account { signed_in }
import ./crew { Crew }
import ./main { play_on }
import ./ranges { Range, Total }
import ./sprints { Totals }
import ./teams

const older_files = embed "before_finishing/"

fn play_on_older_data(scene: fn(Crew)) {
  paths: List<Text> = older_files.map(file => "data/{file.0}")
  play_on(List.filled_by(paths.size, i => (paths[i][..], older_files[i].1[..])), () => {
    wait(48h)  // Every scene sends the same request keys, and the store keeps those for a day.
    ann = signed_in("Ann")
    team_id = copy ann.send(Server.teams.mine())[0].id
    scene(Crew { team_id, ann, bo: signed_in("Bo"), cy: signed_in("Cy") })
  })
}

test "a sprint from an earlier release is open, with nothing done, and can be finished"
    with scenarios {
  play_on_older_data(crew => {
    Crew { team_id, ann, .. } = crew
    open = Totals { number: 1, is_finished: false, planned: 16, extra: 0, done: 0 }
    expect ann.send(Server.sprints.list(team_id)) == [open] and crew.velocity() is none

    crew.mark(1, [1])
    ann.send(crew.finishing(1))
    expect crew.titles() == ["B", "C", "D", "E", "F"] and crew.queue().points_used == 13
    expect crew.queue().entries.map(it => it.carried_from) == [1, 1, none, none, none]
    expect ann.send(Server.sprints.list(team_id)) == [Totals { ..open, is_finished: true, done: 8 }]
    expect crew.velocity() == (8, 1)

    ann.send(Server.teams.delete(team_id, "Owls"))
    expect stored_rows("sprints").is_empty() and stored_rows("records").is_empty()
  })
}

test "cards that an earlier release revealed give a range" with scenarios {
  play_on_older_data(crew => {
    expect crew.queue().range_total is none
    crew.revote(4)
    expect crew.queue().entries.map(it => it.range) == [Range { low: 3, high: 3 }, none, none]
    expect crew.queue().range_total == Total { tasks: 1, low: 5, high: 5 }
  })
}

test "an upgrade changes no link" with scenarios {
  play_on_older_data(crew => { expect crew.code() == "0668a13e0a0b8989f8cc6cdedd372da7" })
}
