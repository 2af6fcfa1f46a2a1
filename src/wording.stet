// Rewording a task, and removing one.
import calls { Edit, Seen }
import server/backend { User }
import ./access
import ./explaining
import ./places
import ./queue
import ./room { RoundId }
import ./rows { Task }
import ./state { State }
import ./words

pub type Wording = rows.Wording

// New words begin a new round, so nothing that was played on the old ones counts.
export mutation change(
  user: User,
  edit db: State,
  team_id: Text,
  number: Int,
  edited: Edit<Wording>,
) -> Wording {
  claim if succeeds and places.are_sound(old db) { places.all_sprints_fit(db) }

  task = access.queued_task(db, access.facilitator(db, user, team_id), number)
  wording = edited.over(task.wording)
  if words.read_the_same(wording, task.wording) { return task.wording }
  round = task.round + 1
  explaining.check_may_begin(db, RoundId { team_id, task: number, round }, wording)

  was_reworded = task.was_reworded
    or db.cards_played(team_id, number, task.round) > 0
    or db.reveals.has((team_id, number, task.round))
  db.tasks.put((team_id, number), Task { wording, round, was_reworded })
  db.remove_task_cards(team_id, number)
  prove if places.are_sound(old db) { places.all_sprints_fit(db) } by {
    places.sprints_ignore_queued(old db, db, (team_id, number))
  }

  wording
}

export mutation remove_task(user: User, edit db: State, seen: Seen<RoundId>) {
  claim if succeeds and places.are_sound(old db) { places.all_sprints_fit(db) }
  claim if succeeds and (old db).repeats_no_unheard_split() { db.repeats_no_unheard_split() }

  RoundId { team_id, task: number, .. } = seen.value
  viewer = access.facilitator(db, user, team_id)
  task = access.queued_task(db, viewer, number)
  seen.check_unchanged(RoundId { team_id, task: number, round: task.round })
  db.teams.put(team_id, queue.team_without(db, viewer, [number]))
  db.tasks.remove((team_id, number))
  db.carried_from.remove((team_id, number))
  _ = db.explanations.remove_range(:under((team_id, number)))
  _ = db.reveals.remove_range(:under((team_id, number)))
  db.remove_task_cards(team_id, number)
  prove if places.are_sound(old db) { places.all_sprints_fit(db) } by {
    places.sprints_ignore_queued(old db, db, (team_id, number))
  }

  proof state.removal_repeats_nothing(old db, db)
}
