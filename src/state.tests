// These tests break each rule in `State.rules` on purpose. The mutations never do, so nothing else
// would notice if a rule were weakened or removed.

const owls = Team {
  name: "Owls",
  scale: :fibonacci,
  capacity: 20,
  invitation_code: "hoot",
  queue: [1],
  tasks_added: 1,
}

const facilitator = Member { is_facilitator: true }
const plain_member = Member { is_facilitator: false }
const search = Task { wording: rows.Wording { title: "Search" } }
const fuzzy_search = Task { wording: rows.Wording { title: "Fuzzy search" }, round: 2 }

// Ann facilitates the Owls, who have one task, and Bo is a member.
fn sample() -> State {
  var db = State {}
  db.teams.insert("owls", owls)
  db.members.insert(("owls", "ann"), facilitator)
  db.members.insert(("owls", "bo"), plain_member)
  db.tasks.insert(("owls", 1), search)
  db
}

// Returns the rule that `actor` would break by this edit, or "" if it's allowed.
fn broken(before: State, actor: Str, role: Int = 0, make_edit: fn(edit State)) -> Text {
  var after = copy before, tx = saved_state.fake_tx(actor, Moment.epoch(), role)
  make_edit(edit after)
  saved_state.run_rules(before, after, edit tx)
  if tx.broken_rule is some(rule) { "{rule.text()}" } else { "" }
}

test "only staff can set someone else's name" {
  expect broken(sample(), "ann", db => db.names.put("ann", "Ann")) == ""
  expect broken(sample(), "bo", db => db.names.put("ann", "Ann")).contains("only staff")
  expect broken(sample(), "bo", Role.staff.rank(), db => db.names.put("ann", "Ann")) == ""
}

test "only a facilitator changes a team" {
  relinked = Team { ..owls, invitation_code: "known" }
  expect broken(sample(), each("bo", "mal"), db => db.teams.put("owls", relinked))
    .contains("changes a team")

  larger = Team { ..owls, capacity: 99 }
  expect broken(sample(), "ann", db => db.teams.put("owls", larger)) == ""
  expect broken(sample(), each("bo", "mal"), db => db.teams.put("owls", larger))
    .contains("changes a team")
}

test "staff outside a team change only its link, and only if someone in it is disabled" {
  role = each(Role.all)
  var tx = saved_state.fake_tx("staff", Moment.epoch(), role.rank())
  [bo, stranger] = ["bo", "di"].map(name => {
    copy members.add_account(edit tx, name, members.no_password(), database).id
  }) else panic("there are two")

  var before = sample()
  before.members.insert(("owls", bo), plain_member)
  disabled = each(copy bo, copy stranger)
  members.disable(edit tx, disabled, members.allowed_by_app(), database)

  var after = copy before
  capacity: rows.Capacity = each(20, 99)
  after.teams.put("owls", Team { ..owls, invitation_code: "new", capacity })
  saved_state.run_rules(before, after, edit tx)
  if role is not :member and disabled == bo and capacity == owls.capacity {
    expect tx.broken_rule is none
  } else {
    expect tx.broken_rule is some(rule) and "{rule.text()}".contains("changes a team")
  }
}

test "a team's scale never changes" {
  in_shirts = Team { ..owls, scale: :shirts }
  expect broken(sample(), "ann", db => db.teams.put("owls", in_shirts)).contains("scale")
}

test "only a facilitator promotes anyone, or changes someone else" {
  expect broken(sample(), "ann", db => db.members.put(("owls", "bo"), facilitator)) == ""
  expect broken(sample(), "di", db => db.members.put(("owls", "di"), plain_member)) == ""
  climber = each("bo", "di")
  expect broken(sample(), climber, db => db.members.put(("owls", climber), facilitator))
    .contains("promotes")
  expect broken(sample(), "di", db => db.members.remove(("owls", "bo"))).contains("promotes")
}

test "someone takes over only if they're in the team, and its facilitators are all disabled" {
  var tx = saved_state.fake_tx("", Moment.epoch())
  [ann, bo, cy, stranger] = ["ann", "bo", "cy", "di"].map(name => {
    copy members.add_account(edit tx, name, members.no_password(), database).id
  }) else panic("there are four")

  var before = State {}
  before.teams.insert("owls", Team { ..owls, queue: [] })
  for id in [copy ann, copy cy] { before.members.insert(("owls", id), facilitator) }
  before.members.insert(("owls", bo), plain_member)
  disabled: List<Text> = each([], [copy ann], [copy cy], [copy ann, copy cy])
  for id in disabled {
    members.disable(edit tx, id, members.allowed_by_app(), database)
  }

  (actor, promoted) = (each(copy bo, copy stranger), each(copy bo, copy stranger))
  var after = copy before
  after.members.put(("owls", promoted), facilitator)
  saved_state.act_as(edit tx, actor)
  saved_state.run_rules(before, after, edit tx)
  if disabled.size == 2 and actor == bo and promoted == bo {
    expect tx.broken_rule is none
  } else {
    expect tx.broken_rule is some(rule) and "{rule.text()}".contains("promotes")
  }
}

test "the link is replaced when someone leaves" {
  actor = each("ann", "bo")
  expect broken(sample(), actor, db => remove_bo(edit db)) == ""
  expect broken(sample(), actor, db => db.members.remove(("owls", "bo")))
    .contains("link is replaced")
}

test "a team always has a facilitator" {
  expect broken(State {}, "ann", db => db.teams.put("owls", Team { ..owls, queue: [] }))
    .contains("needs a")
  expect broken(sample(), "ann", db => db.members.remove(("owls", "ann"))).contains("needs a")
  expect broken(sample(), "ann", db => db.members.put(("owls", "ann"), plain_member))
    .contains("needs a")
}

test "only a facilitator changes a task" {
  expect broken(sample(), "ann", db => add_task(edit db, 2)) == ""
  expect broken(sample(), "bo", db => db.tasks.put(("owls", 2), search)).contains("changes a task")
  expect broken(sample(), "bo", db => db.tasks.remove(("owls", 1))).contains("changes a task")
}

fn add_task(edit db: State, number: Size) {
  db.tasks.put(("owls", number), search)
  _ = db.teams.update("owls", team => {
    team.queue.push(number)
    team.tasks_added = number
  })
}

test "a task's number is used once" {
  var before = sample()
  remove_search(edit before)
  expect broken(before, "ann", db => add_task(edit db, 2)) == ""
  expect broken(before, "ann", db => add_task(edit db, 1)).contains("used once")

  recounted = Team { ..owls, queue: [], tasks_added: 0 }
  expect broken(before, "ann", db => db.teams.put("owls", recounted)).contains("used once")
  expect broken(before, "ann", db => db.tasks.put(("owls", 2), search)).contains("used once")
}

test "new wording begins a new round" {
  reworded = Task { wording: rows.Wording { title: "Search", details: "With typos" } }
  expect broken(sample(), "ann", db => db.tasks.put(("owls", 1), Task { ..reworded, round: 2 }))
    == ""
  bad = each(reworded, Task { ..search, round: 0 })
  expect broken(sample(), "ann", db => db.tasks.put(("owls", 1), bad)).contains("new wording")
}

test "a rewording changes what people read" {
  padded = Task { wording: rows.Wording { title: "Search " }, round: 2 }
  expect broken(sample(), "ann", db => db.tasks.put(("owls", 1), padded)).contains("people read")
}

test "a task has a limited number of rounds" {
  (last, extra) = (Task { ..fuzzy_search, round: 100 }, Task { ..fuzzy_search, round: 101 })
  expect broken(sample(), "ann", db => db.tasks.put(("owls", 1), last)) == ""
  expect broken(sample(), "ann", db => db.tasks.put(("owls", 1), extra)).contains("limited number")
}

fn put_card(edit db: State, player: Str, card: Card, round: Int = 1) {
  db.cards.put(("owls", 1, round, player), Private(player, card))
}

test "people play only their own cards" {
  var before = sample()
  put_card(edit before, "ann", :size(1))
  expect broken(before, "bo", db => put_card(edit db, "bo", :unsure)) == ""
  expect broken(before, "ann", db => put_card(edit db, "bo", :unsure)).contains("own cards")
  expect broken(before, "mal", db => put_card(edit db, "mal", :unsure)).contains("own cards")
  expect broken(before, "bo", db => db.cards.remove(("owls", 1, 1, "ann"))).contains("own cards")
}

test "a facilitator throws away someone's card only for a reason" {
  var before = sample()
  put_card(edit before, "bo", :size(4))
  bos_card = ("owls", 1, 1, "bo")
  expect broken(before, "bo", db => db.cards.remove(bos_card)) == ""
  expect broken(before, "ann", db => db.cards.remove(bos_card)).contains("own cards")

  // What happens to another person is no reason.
  expect broken(before, "ann", db => {
    db.cards.remove(bos_card)
    db.members.put(("owls", "ann"), Member { ..facilitator, is_watching: true })
  }).contains("own cards")

  for reason in ThrowingReason.all {
    expect broken(before, "ann", db => {
      db.cards.remove(bos_card)
      match reason {
        :rewording => db.tasks.put(("owls", 1), fuzzy_search)
        :removal => remove_search(edit db)
        :leaving => remove_bo(edit db)
      }
    }) == ""
  }
}

type ThrowingReason = rewording | removal | leaving

test "a switch to or from watching changes no card" {
  (is_watching, actor) = (each(false, true), each("ann", "bo"))
  var before = sample()
  before.members.put(("owls", "bo"), Member { ..plain_member, is_watching: not is_watching })
  put_card(edit before, "bo", :size(4))
  switched = Member { ..plain_member, is_watching }
  expect broken(before, actor, db => db.members.put(("owls", "bo"), switched)) == ""
  expect broken(before, actor, db => {
    db.members.put(("owls", "bo"), switched)
    db.cards.remove(("owls", 1, 1, "bo"))
  }).contains(if actor == "bo" { "changes no card" } else { "own cards" })
}

test "a watcher can only take back their card, and a facilitator can't do it for them" {
  var before = sample()
  before.members.put(("owls", "bo"), Member { ..plain_member, is_watching: true })
  put_card(edit before, "bo", :size(4))
  expect broken(before, "bo", db => db.cards.remove(("owls", 1, 1, "bo"))) == ""
  expect broken(before, "bo", db => put_card(edit db, "bo", :size(3))).contains("own cards")
  expect broken(before, "ann", db => db.cards.remove(("owls", 1, 1, "bo"))).contains("own cards")
}

fn remove_search(edit db: State) {
  db.tasks.remove(("owls", 1))
  db.teams.put("owls", Team { ..owls, queue: [] })
}

fn remove_bo(edit db: State) {
  db.members.remove(("owls", "bo"))
  db.teams.put("owls", Team { ..owls, invitation_code: "new" })
}

test "a card goes only in the open round" {
  round = each(0, 2)
  expect broken(sample(), "bo", db => put_card(edit db, "bo", :unsure, round: round))
    .contains("open round")
}

// Reveals that Ann played the smallest size, and Bo this one.
fn put_reveal(edit db: State, bos_step: Step, wording: rows.Wording = search.wording) {
  votes: List<rows.Vote> = [
    rows.Vote { player_id: "ann", card: :size(0) },
    rows.Vote { player_id: "bo", card: :size(bos_step) },
  ]

  db.reveals.put(("owls", 1, 1), Reveal { wording, votes })
}

test "a facilitator reveals exactly what was played, on the wording that it was played on" {
  var before = sample()
  put_card(edit before, "ann", :size(0))
  put_card(edit before, "bo", :size(4))
  expect broken(before, "ann", db => put_reveal(edit db, 4)) == ""
  expect broken(before, "ann", db => put_reveal(edit db, 1)).contains("exactly")
  expect broken(before, "bo", db => put_reveal(edit db, 4)).contains("a facilitator reveals")

  other = rows.Wording { title: "Export" }
  expect broken(before, "ann", db => put_reveal(edit db, 4, other)).contains("the open round")
}

test "nothing about a round's cards changes once they're revealed" {
  var before = sample()
  put_reveal(edit before, 4)
  expect broken(before, "ann", db => put_reveal(edit db, 1)).contains("once and for all")
  expect broken(before, "ann", db => db.reveals.remove(("owls", 1, 1))).contains("once and for all")
  expect broken(before, "bo", db => put_card(edit db, "bo", :unsure)).contains("open round")
}

test "people write only their own reasons" {
  bos_key = ("owls", 1, 1, "bo")
  expect broken(sample(), "bo", db => db.explanations.put(bos_key, :written("Hard"))) == ""
  expect broken(sample(), "ann", db => db.explanations.put(bos_key, :written("Easy")))
    .contains("own reasons")
  expect broken(sample(), "bo", db => db.explanations.put(bos_key, :excused))
    .contains("own reasons")
}

test "what someone wrote stays until they rewrite it, or its task is removed" {
  bos_key = ("owls", 1, 1, "bo")
  var before = sample()
  before.explanations.put(bos_key, :written("Hard"))
  expect broken(before, "bo", db => db.explanations.put(bos_key, :written("Very hard"))) == ""
  mark: Explanation = each(:spoken, :excused)
  expect broken(before, "ann", db => db.explanations.put(bos_key, mark)).contains("own reasons")
  expect broken(before, "ann", db => db.explanations.remove(bos_key)).contains("own reasons")
  expect broken(before, "ann", db => {
    db.explanations.remove(bos_key)
    remove_search(edit db)
  }) == ""
}

test "both ends are heard before a revote, even if other words came between" {
  var before = sample()
  put_reveal(edit before, 4)
  if each(false, true) { before.tasks.put(("owls", 1), fuzzy_search) }
  again = Task { ..search, round: 3 }
  for player in ["ann", "bo"] {
    expect broken(before, "ann", db => db.tasks.put(("owls", 1), again)).contains("both ends")
    before.explanations.put(("owls", 1, 1, player), :spoken)
  }

  expect broken(before, "ann", db => db.tasks.put(("owls", 1), again)) == ""
}

const first_sprint = Sprint { planned_at: Moment.epoch(), capacity: 20, tasks: [1] }

// Search has settled at 2 points.
fn settled() -> State {
  var db = sample()
  put_reveal(edit db, 1)
  db
}

fn plan(edit db: State, sprint: Sprint) {
  db.sprints.put(("owls", 1), sprint)
  _ = db.teams.update("owls", team => team.queue.clear())
}

fn planned() -> State {
  var db = settled()
  plan(edit db, first_sprint)
  db
}

test "only a facilitator changes a sprint, and its tasks stay as they were" {
  expect broken(settled(), "ann", db => plan(edit db, first_sprint)) == ""
  redated = Sprint { ..first_sprint, planned_at: Moment.epoch() + 1h }
  expect broken(planned(), "bo", db => db.sprints.put(("owls", 1), redated))
    .contains("changes a sprint")
  expect broken(settled(), "bo", db => db.sprints.put(("owls", 1), first_sprint))
    .contains("changes a sprint")
  expect broken(planned(), "ann", db => db.tasks.remove(("owls", 1))).contains("a queued task")
  expect broken(planned(), "ann", db => db.tasks.put(("owls", 1), fuzzy_search))
    .contains("a queued task")
}

const marked_sprint = Sprint { ..first_sprint, done: [1] }

fn marked() -> State {
  var db = settled()
  plan(edit db, marked_sprint)
  db
}

test "anyone in the team changes a sprint's marks, and nobody else" {
  for (before, sprint) in [(planned(), marked_sprint), (marked(), first_sprint)] {
    expect broken(before, "bo", db => db.sprints.put(("owls", 1), sprint)) == ""
    expect broken(before, "mal", db => db.sprints.put(("owls", 1), sprint))
      .contains("changes a sprint")
  }
}

test "a task that's done stays in its sprint" {
  expect broken(planned(), "ann", db => put_search_back(edit db)) == ""
  expect broken(marked(), "ann", db => put_search_back(edit db)).contains("stays in its sprint")
}

fn put_search_back(edit db: State) {
  db.sprints.remove(("owls", 1))
  db.teams.put("owls", owls)
}

test "the extras are just the tasks that joined a sprint later" {
  rule = "joined a sprint later"
  for before in [settled(), planned()] {
    expect broken(before, "ann", db => plan(edit db, Sprint { ..first_sprint, extras: [1] }))
      .contains(rule)
  }

  longer = Sprint { ..first_sprint, tasks: [1, 2] }
  expect broken(planned(), "ann", db => plan(edit db, longer)).contains(rule)
}

const search_done = rows.Standing {
  number: 1,
  title: "Search",
  size: 1,
  is_done: true,
  is_extra: false,
}

const search_carried = rows.Standing { ..search_done, is_done: false }

fn put_record(edit db: State, tasks: List<rows.Standing>) {
  db.records.put(("owls", 1), Record { finished_at: Moment.epoch(), tasks })
}

test "a facilitator finishes a sprint, and its record has just what it had then" {
  expect broken(marked(), "ann", db => put_record(edit db, [search_done])) == ""
  rule = "just what it had"
  expect broken(marked(), "bo", db => put_record(edit db, [search_done])).contains(rule)
  expect broken(planned(), "ann", db => put_record(edit db, [search_done])).contains(rule)
  expect broken(settled(), "ann", db => put_record(edit db, [])).contains(rule)
  wrong: List<rows.Standing> = each(
    [],
    [search_carried],
    [rows.Standing { ..search_done, size: 2 }],
    [rows.Standing { ..search_done, is_extra: true }],
    [rows.Standing { ..search_done, title: "Export" }],
  )

  expect broken(marked(), "ann", db => put_record(edit db, wrong)).contains(rule)
}

test "a finished sprint holds just its done tasks" {
  expect broken(planned(), "ann", db => put_record(edit db, [search_carried]))
    .contains("just its done tasks")
  expect broken(planned(), "ann", db => carry_search_over(edit db)) == ""
}

fn carry_search_over(edit db: State) {
  put_record(edit db, [search_carried])
  db.sprints.put(("owls", 1), Sprint { ..first_sprint, tasks: [] })
  db.teams.put("owls", owls)
  db.carried_from.put(("owls", 1), 1)
}

test "a task is only said to be carried over by the sprint that has just done so" {
  rule = "said to be carried over"
  for before in [settled(), planned()] {
    expect broken(before, "ann", db => db.carried_from.put(("owls", 1), 1)).contains(rule)
  }

  var carried = planned()
  carry_search_over(edit carried)
  expect broken(carried, "ann", db => db.carried_from.remove(("owls", 1))).contains(rule)
}

test "a finished sprint never changes" {
  var before = marked()
  put_record(edit before, [search_done])
  rule = "finished sprint never changes"
  expect broken(before, "ann", db => db.records.remove(("owls", 1))).contains(rule)
  expect broken(before, "bo", db => db.sprints.put(("owls", 1), first_sprint)).contains(rule)
  redated = Record { finished_at: Moment.epoch() + 1h, tasks: [search_done] }
  expect broken(before, "ann", db => db.records.put(("owls", 1), redated)).contains(rule)
}

test "the queue can't lose a task, repeat one or make one up" {
  queue: List<Int> = each([], [1, 1], [1, 2])
  expect broken(sample(), "ann", db => db.teams.put("owls", Team { ..owls, queue }))
    .contains("the queue or one sprint")
  expect broken(sample(), "ann", db => db.tasks.remove(("owls", 1)))
    .contains("the queue or one sprint")
}

test "a planned task is in one sprint, once, and not in the queue" {
  rule = "the queue or one sprint"
  expect broken(planned(), "ann", db => db.teams.put("owls", owls)).contains(rule)
  expect broken(planned(), "ann", db => db.sprints.put(("owls", 2), first_sprint)).contains(rule)
  expect broken(planned(), "ann", db => plan(edit db, Sprint { ..first_sprint, tasks: [1, 1] }))
    .contains(rule)
  expect broken(planned(), "ann", db => db.sprints.remove(("owls", 1))).contains(rule)
}

test "a sprint's tasks all have a size, and fit its capacity" {
  expect broken(sample(), "ann", db => plan(edit db, first_sprint)).contains("have a size")
  empty = Sprint { ..first_sprint, tasks: [] }
  expect broken(sample(), "ann", db => db.sprints.put(("owls", 1), empty))
    .contains("a sprint's tasks")

  capacity: rows.Capacity = each(1, 2)
  var before = settled()
  before.teams.put("owls", Team { ..owls, capacity })
  outcome = broken(before, "ann", db => plan(edit db, Sprint { ..first_sprint, capacity }))
  expect if capacity == 2 { outcome == "" } else { outcome.contains("fit its capacity") }
}

test "a sprint keeps the capacity that its team had" {
  roomier = Sprint { ..first_sprint, capacity: 21 }
  for before in [settled(), planned()] {
    expect broken(before, "ann", db => plan(edit db, roomier)).contains("keeps the capacity")
  }
}
