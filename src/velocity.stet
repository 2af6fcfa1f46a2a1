// How many points a team has lately been getting done in a sprint.
import server/backend { User }
import ../share/scale { Scale }
import ./access
import ./rows { Record }
import ./state { State }

const sprints_counted = 3

// `sprints` is how many finished sprints the figure comes from.
pub data Velocity { points: Int, sprints: Int }

export query show(user: User, db: State, team_id: Text) -> Velocity? {
  claim if succeeds { db.members.has((team_id, user.id)) }

  scale = access.viewer(db, user, team_id).team.scale
  mean(scale, db.records.all().under(team_id).reversed().limit(sprints_counted).values())
}

fn mean(scale: Scale, records: [Record]) -> Velocity? {
  if records.is_empty() { return none }
  total = records.sum(record => points_done(scale, record))
  Velocity { points: total / records.size, sprints: records.size }
}

fn points_done(scale: Scale, record: Record) -> Int {
  record.tasks.sum(task => if task.is_done { Int(scale.points(task.size)) } else { 0 })
}
