// How many points a team has lately been getting done in a sprint.
import server/backend { User }
import ../share/scale { Scale }
import ./access
import ./standings
import ./state { State }

const sprints_counted = 3

// `sprints` is how many finished sprints the figure comes from.
pub data Velocity { points: Int, sprints: Int }

export query show(user: User, db: State, team_id: Text) -> Velocity? {
  spec counted = latest_finished(db, team_id)

  claim if succeeds { db.members.has((team_id, user.id)) }
  claim if succeeds { (result is none) == counted.is_empty() }
  claim if succeeds and result is some(velocity) and db.teams.row(team_id) is some(team) {
    velocity.sprints == counted.size
      and velocity.points == counted.sum(key => recorded_done(db, team.scale, key)) / counted.size
  }

  scale = access.viewer(db, user, team_id).team.scale
  keys = latest_finished(db, team_id)
  if keys.is_empty() { return none }
  total = keys.sum(key => points_done(db, scale, key))
  prove total == keys.sum(key => recorded_done(db, scale, key))
  Velocity { points: total / keys.size, sprints: keys.size }
}

// The team's three highest-numbered finished sprints, or as many as there are.
fn latest_finished(db: State, team_id: Text) -> List<(Text, Int)> {
  claim result.size == min(3, db.records.count_under(team_id))
  claim every i in 1..result.size { result[i - 1].1 < result[i].1 }
  claim every key in result { key.0 == team_id and db.records.has(key) }
  claim every other: Int {
    if db.records.has((team_id, other)) and not result.has((team_id, other)) {
      every key in result { other < key.1 }
    }
  }

  keys = db.records.keys_in(:under(team_id))
  keys[max(keys.size - sprints_counted, 0)..]
}

fn points_done(db: State, scale: Scale, key: (Text, Int)) -> Int {
  record = db.records.get(key) else panic("a finished sprint has a record")
  standings.points(scale, record.tasks).done
}

spec fn recorded_done(db: State, scale: Scale, key: (Text, Int)) -> Int {
  record = db.records.row(key) else return 0
  record.tasks.filter(task => task.is_done).sum(task => Int(scale.points(task.size)))
}
