// What the server saves, and the rules that it follows. Rows are held in memory, and each change is
// synced to a log on disk before the reply is sent.
part face_down

import server/backend { User }
import server/members { Members }
import server/private_rows { Private }
import server/saved_state
import server/store
import ../share/cards { Card }
import ../share/scale { Step }
import ./account
import ./places
import ./roles { Role }
import ./rows { Explanation, Member, Record, Reveal, Sprint, Task, Team, UserName, Vote, Wording }
import ./rules
import ./words

pub type State {
  // By user id. Show these to others, since email addresses are for facilitators and staff.
  pub names: store.Table<Text, UserName> = store.Table(),
  pub teams: store.Table<Text, Team, store.InMemory, TeamIndexes> = store.Table(),

  // By team and user.
  pub members: store.Table<(Text, Text), Member, store.InMemory, MemberIndexes> = store.Table(),

  // By team and number.
  pub tasks: store.Table<(Text, Int), Task> = store.Table(),

  // The cards that are face down, which other modules only reach through face_down.stet.
  cards: store.Table<CardKey, Private<Card>> = store.Table(),

  // By team, task and round.
  pub reveals: store.Table<(Text, Int, Int), Reveal> = store.Table(),

  // Each has the same key as the card that it explains.
  pub explanations: store.Table<(Text, Int, Int, Text), Explanation> = store.Table(),

  // By team and number.
  pub sprints: store.Table<(Text, Int), Sprint> = store.Table(),

  // A sprint is finished once it has a row here, under the same key.
  pub records: store.Table<(Text, Int), Record> = store.Table(),

  // By team and task, the sprint that last carried it over. Sprints can finish in any order.
  pub carried_from: store.Table<(Text, Int), Int> = store.Table(),
}

// Whether every one of a team's facilitators has had their account disabled.
pub fn State.is_stuck(self, accounts: Members, team_id: Str) -> Bool {
  claim result == every key: (Text, Text) {
    if key.0 == team_id and @members.row(key)?.is_facilitator == true {
      accounts.get(key.1)?.disabled == true
    }
  }

  facilitators = @members.all_with_key(it => it.facilitated, team_id).keys()
  facilitators.all(key => account.is_disabled(accounts, key.1))
}

pub spec fn State.is_same_except_members(self, other: State) -> Bool {
  identical(self, State { ..other, members: @members })
}

pub spec fn State.is_same_except_teams(self, other: State) -> Bool {
  identical(self, State { ..other, teams: @teams })
}

// A size isn't saved, so nobody can set one. It's whatever the task's present round settled on.
pub fn State.size_of(self, team_id: Str, number: Int) -> Step? {
  claim if @has_reveals_in_step() and result is some(size) {
    @tasks.row((team_id, number)) is some(sized)
      and @reveals.row((team_id, number, sized.round)) is some(deciding)
      and deciding.wording == sized.wording
      and deciding.verdict() == :settled(size)
  }

  // A round that settled always gives its size.
  claim if @tasks.row((team_id, number)) is some(sized)
      and @reveals.row((team_id, number, sized.round))?.verdict() is some(:settled(size)) {
    result == size
  }

  task = try @tasks.get((team_id, number))
  revealed = try @reveals.get((team_id, number, task.round))
  if revealed.verdict() is :settled(step) { step } else { none }
}

pub spec fn State.open_sprint(self, team_id: Text, number: Int) -> Sprint? {
  if @records.has((team_id, number)) { none } else { @sprints.row((team_id, number)) }
}

// Whether a round is over. One that was split isn't, until someone at each end has been heard.
pub fn State.may_revote(self, team_id: Str, number: Int, round: Int) -> Bool {
  claim result == match @reveals.row((team_id, number, round))?.verdict() {
    none => false
    some(:split(lowest, highest)) => {
      @was_heard(team_id, number, round, lowest) and @was_heard(team_id, number, round, highest)
    }
    some(_) => true
  }

  revealed = @reveals.get((team_id, number, round)) else return false
  :split(low, high) = revealed.verdict() else return true
  heard = revealed.votes.filter(vote => @explanations.has((team_id, number, round, vote.player_id)))
  heard.any(vote => vote.card == :size(low)) and heard.any(vote => vote.card == :size(high))
}

// Whether someone who played this size has explained it, or been excused.
spec fn State.was_heard(self, team_id: Str, number: Int, round: Int, size: Step) -> Bool {
  @reveals.row((team_id, number, round)) is some(revealed) and any vote in revealed.votes {
    vote.card == :size(size) and @explanations.has((team_id, number, round, vote.player_id))
  }
}

// Whether every round that was revealed on these words is over, however long ago it was played.
pub fn State.may_vote_on(self, team_id: Str, number: Int, wording: Wording) -> Bool {
  claim result == every round: Int {
    if @reveals.row((team_id, number, round)) is some(earlier)
        and words.read_the_same(earlier.wording, wording) {
      @may_revote(team_id, number, round)
    }
  }

  @reveals.keys_in(:under((team_id, number))).all(key => {
    if @may_revote(team_id, number, key.2) { return true }
    earlier = @reveals.get(key) else return true
    not words.read_the_same(earlier.wording, wording)
  })
}

pub data TeamIndexes { invitation_code: store.Index<Text> }

pub TeamIndexes is store.Indexes<Text, Team> {
  fn add_keys(edit self, _id: Text, team: Team) {
    @invitation_code.add_unique(team.invitation_code)
  }
}

pub data MemberIndexes { user: store.Index<Text>, facilitated: store.Index<Text> }

pub MemberIndexes is store.Indexes<(Text, Text), Member> {
  fn add_keys(edit self, key: (Text, Text), member: Member) {
    (team_id, user_id) = key
    @user.add(user_id)
    if member.is_facilitator { @facilitated.add(team_id) }
  }
}

pub State is store.Tables

pub const database = saved_state.Database<State>.new()

// Users sign in with an email address that they've shown is theirs. Their session is in a cookie.
pub const store_options: saved_state.Options = saved_state.Options {
  members: members.Options {
    token_transport: :cookie,
    names: :confirmed_emails,
    // So that an admin who leaves can be removed by another. Any admin can then demote or disable
    // the rest, so say that in your README.
    top_role: Role.admin.rank(),
  },
}

pub State is saved_state.Stored {
  keeps_members = true
  keeps_jobs = true
  staff_role = Role.staff.rank()  // The lowest rank for an export that takes `Staff`.

  // This runs after every change, whichever mutation, job or sign-up made it. If a rule is broken,
  // nothing is saved. `stet prove` shows that no mutation can break one that's `proved`.
  fn rules(before: State, after: State, edit tx: saved_state.Tx) {
    // A new table won't compile until it's listed here. Give it a rule, or write `name: _`.
    State {
      names,
      teams: _,
      members: _,
      tasks: _,
      cards: _,
      reveals: _,
      explanations: _,
      sprints: _,
      records: _,
      carried_from: _,
    } = after

    actor = copy tx.user_id
    is_staff = tx.role >= Role.staff.rank()

    // ## Names

    only_own_name = names.all_changes(before.names, (member_id, _, _) => member_id == actor)
    tx.guard_rule("only staff can set someone else's name", only_own_name or is_staff)

    // ## Teams

    kept_teams = tx.keeps_rule(
      "only a facilitator changes a team",
      rules.facilitator_changes_team(before, after, actor, is_staff, tx.members),
    )
    proved require kept_teams

    kept_scale = tx.keeps_rule("a team's scale never changes", rules.scale_is_fixed(before, after))
    proved require kept_scale

    kept_members = tx.keeps_rule(
      "only a facilitator promotes anyone, or changes someone else, apart from a takeover",
      rules.facilitator_changes_members(before, after, actor, tx.members),
    )
    proved require kept_members

    tx.guard_rule(
      "a team always has a facilitator",
      rules.team_keeps_facilitator(before, after),
      message: "A team needs a facilitator. Make someone else one first.",
    )

    tx.guard_rule(
      "the link is replaced when someone leaves",
      rules.leaving_replaces_link(before, after),
    )

    // ## Tasks

    kept_tasks = tx.keeps_rule(
      "only a facilitator changes a task",
      rules.facilitator_changes_tasks(before, after, actor),
    )
    proved require kept_tasks

    kept_new_round =
      tx.keeps_rule("new wording begins a new round", rules.wording_begins_round(before, after))
    proved require kept_new_round

    kept_rewording_visible =
      tx.keeps_rule("a rewording changes what people read", rules.rewording_shows(before, after))
    proved require kept_rewording_visible

    kept_limit = tx.keeps_rule(
      "a task has a limited number of rounds",
      rules.rounds_are_limited(before, after),
    )
    proved require kept_limit

    kept_numbers =
      tx.keeps_rule("a task's number is used once", rules.numbers_are_used_once(before, after))
    proved require kept_numbers

    // ## Face-down cards

    kept_own_cards =
      tx.keeps_rule("people play only their own cards", cards_are_own(before, after, actor))
    proved require kept_own_cards

    kept_watchers_cards = tx.keeps_rule(
      "a switch to or from watching changes no card",
      watching_keeps_cards(before, after),
    )
    proved require kept_watchers_cards

    kept_open_round =
      tx.keeps_rule("a card goes only in the open round", cards_go_in_open_round(before, after))
    proved require kept_open_round

    // ## Reveals

    kept_reveals = tx.keeps_rule(
      "a facilitator reveals the open round, once and for all",
      rules.reveal_is_final(before, after, actor),
    )
    proved require kept_reveals

    kept_votes =
      tx.keeps_rule("a reveal shows exactly what was played", reveal_is_exact(before, after))
    proved require kept_votes

    // ## Explanations

    kept_own_reasons = tx.keeps_rule(
      "people write only their own reasons",
      rules.reasons_are_own(before, after, actor),
    )
    proved require kept_own_reasons

    kept_hearing =
      tx.keeps_rule("both ends are heard before a revote", rules.revote_waits(before, after))
    proved require kept_hearing

    // ## Sprints

    kept_sprints = tx.keeps_rule(
      "only a facilitator changes a sprint, apart from its marks",
      rules.facilitator_changes_sprints(before, after, actor),
    )
    proved require kept_sprints

    kept_done =
      tx.keeps_rule("a task that's done stays in its sprint", rules.done_tasks_stay(before, after))
    proved require kept_done

    kept_extras = rules.extras_came_later(before, after)
    tx.guard_rule("the extras are just the tasks that joined a sprint later", kept_extras)

    kept_records = tx.keeps_rule(
      "a facilitator finishes a sprint, and its record has just what it had then",
      rules.record_is_exact(before, after, actor),
    )
    proved require kept_records

    kept_history =
      tx.keeps_rule("a finished sprint never changes", rules.finish_is_final(before, after))
    proved require kept_history

    tx.guard_rule(
      "a task is only said to be carried over by the sprint that has just done so",
      rules.carrying_is_real(before, after),
    )

    kept_capacity = tx.keeps_rule(
      "a sprint keeps the capacity that its team had",
      rules.sprint_keeps_capacity(before, after),
    )
    proved require kept_capacity

    kept_planned_tasks =
      tx.keeps_rule("only a queued task changes", rules.only_queued_tasks_change(before, after))
    proved require kept_planned_tasks

    // ## All the rows at once
    // These never run. Each is true of a new State, and stays true.
    if not tx.skips_proof {
      proved require if before.has_only_live_cards() { after.has_only_live_cards() }
      proved require if before.has_reveals_in_step() and before.repeats_no_unheard_split() {
        after.repeats_no_unheard_split()
      }

      proved require if before.has_no_strays() { after.has_no_strays() }
      proved require if places.all_placed_once(before) { places.all_placed_once(after) }
      proved require if places.all_placed_once(before) { kept_extras }
      proved require if places.are_sound(before) { places.all_sprints_fit(after) }
      proved require if places.all_finished_hold_done(before) {
        places.all_finished_hold_done(after)
      }
    }
  }

  // A release also tests this on the rows that it starts with.
  fn invariants(before: State, after: State, edit checks: saved_state.Checks) {
    are_in_step = after.reveals.all_changes(before.reveals, (key, _, new_reveal) => {
      revealed = new_reveal else return true
      after.is_in_step(key, revealed)
    })

    checks.guard_rule("a reveal that counts has its task's wording", are_in_step)
    proved require if before.has_reveals_in_step() and checks.have_passed() {
      after.has_reveals_in_step()
    }

    checks.guard_rule(
      "a task is in the queue or one sprint, once",
      places.each_task_has_one(before, after),
    )
    checks.guard_rule(
      "a sprint's tasks all have a size, and those that aren't extras fit its capacity",
      places.sprints_fit(before, after),
    )
    checks.guard_rule(
      "a finished sprint holds just its done tasks",
      places.finished_hold_done(before, after),
    )
  }
}

pub proof fn new_state_is_sound() {
  spec new = State {}
  claim new.has_only_live_cards()
    and new.repeats_no_unheard_split()
    and new.has_no_strays()
    and places.are_sound(new)
    and places.all_finished_hold_done(new)
}

// However a task came by its wording, every earlier round on those words has been heard.
pub spec fn State.repeats_no_unheard_split(self) -> Bool {
  every key: (Text, Int, Int) {
    (team_id, number, round) = key
    if @reveals.row(key) is some(earlier) and @tasks.row((team_id, number)) is some(task) {
      is_repeated = round != task.round and earlier.wording == task.wording
      if is_repeated and earlier.verdict() is :split(low, high) {
        @was_heard(team_id, number, round, low) and @was_heard(team_id, number, round, high)
      }
    }
  }
}

// Removing a whole task repeats no split, since each reveal that's left has all that it had.
pub proof fn removal_repeats_nothing(before: State, after: State) {
  require every key: (Text, Int, Int) {
    if after.reveals.has(key) {
      identical(after.reveals.row(key), before.reveals.row(key))
        and identical(after.tasks.row((key.0, key.1)), before.tasks.row((key.0, key.1)))
    }
  }

  require every key: CardKey {
    if after.reveals.has((key.0, key.1, key.2)) {
      after.explanations.has(key) == before.explanations.has(key)
    }
  }

  claim if before.repeats_no_unheard_split() { after.repeats_no_unheard_split() }
}

// A member's team exists, and an explanation is about a card at one end of a split.
spec fn State.has_no_strays(self) -> Bool {
  (every key: (Text, Text) {
    if @members.has(key) { @teams.has(key.0) }
  })
    and every key: CardKey {
      if @explanations.has(key) { @reveals.row((key.0, key.1, key.2))?.asks(key.3) == true }
    }
}

// No reveal gives its task a size unless it was played on the wording that the task has now.
spec fn State.has_reveals_in_step(self) -> Bool {
  every key: (Text, Int, Int) {
    if @reveals.row(key) is some(revealed) { @is_in_step(key, revealed) }
  }
}

// A reveal is either of an earlier round, which gives no size, or was played on today's wording.
fn State.is_in_step(self, key: (Text, Int, Int), revealed: Reveal) -> Bool {
  (team_id, number, round) = key
  task = @tasks.get((team_id, number)) else return false
  round < task.round or (round == task.round and revealed.wording == task.wording)
}
