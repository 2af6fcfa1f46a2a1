// Plays random meetings on the server and on a plain model of NOTES.md. The proofs say what the
// server never does, and this also checks that it accepts each fair step, and shows the result.
import calls { Edit, Seen }
import random
import server/scenarios
import ../share/cards { Card }
import ../share/scale
import ./crew { Crew, owls }
import ./explaining
import ./extras { Candidate }
import ./finishing
import ./main
import ./membership
import ./queue { Queue }
import ./room { RoundId }
import ./rounds
import ./rows { Explanation }
import ./sprints { Totals }
import ./wording { Wording }

test "the server agrees with a plain model" (seed: u32) with scenarios {
  set_time_limit(5m)
  main.play(() => compare(seed, draw_step))
}

test "the server agrees with a plain model, through several sprints" (seed: u32) with scenarios {
  set_time_limit(5m)
  main.play(() => compare(seed, draw_sprint_step))
}

fn compare(seed: u32, draw: fn(Model, edit random.Rng) -> Step) {
  crew = owls()
  var model = Model {}, rng = random.new(seed)
  for _ in 0..120 {
    step = draw(model, edit rng)
    status = send(crew, model, step)
    if model.allows(step) {
      expect status == 200

      model.apply(step)
      expect_same_queue(crew, model)
      expect_same_task(crew, model, step.task, rng.below(3))
      if not model.sprints.is_empty() { expect_same_sprints(crew, model, step.sprint) }
    } else {
      expect status is 400..=499
    }
  }
}

// People are numbered in this order, so 0 is the facilitator.
const names: List<Text> = ["Ann", "Bo", "Cy"]

type Action =
  | add
  | remove
  | reword(Text)
  | play(Card?)
  | turn_over(without: List<Int>)
  | explain
  | excuse(Int)
  | revote
  | watch(Bool)
  | move_to_end
  | plan
  | put_back
  | mark(Bool)
  | pull_in
  | finish

// `round` and `sprint` are the ones that the person was looking at, which may be out of date.
data Step { who: Int, action: Action, task: Int, round: Int, sprint: Int }

// Most steps are fair, and on one of a few tasks, so that a meeting gets somewhere.
fn draw_step(model: Model, edit rng: random.Rng) -> Step {
  numbers = model.tasks.keys()
  task = if numbers.is_empty() { 1 } else { numbers[rng.below(numbers.size)] }
  hand: List<Card?> = [:size(3), :size(4), :size(5), :size(5), :size(3), :unsure, none]
  action: Action = match rng.below(24) {
    _ if numbers.size < 2 => :add
    0 => :remove
    1..=2 => :reword(if rng.below(2) == 0 { "A" } else { "B" })
    3..=5 => :turn_over([0, 1, 2].filter(_ => rng.below(6) > 0))
    6..=7 => :explain
    8 => :excuse(rng.below(3))
    9 => :revote
    10 => :watch(rng.below(4) == 0)
    11 => :move_to_end
    12 => :plan
    13..=14 => :put_back
    else => :play(hand[rng.below(hand.size)])
  }

  is_anyones = action is :play(_) | :explain | :watch(_) or rng.below(8) == 0
  rounds_begun = model.tasks.get(task)?.size else 1
  Step {
    who: if is_anyones { rng.below(3) } else { 0 },
    action,
    task,
    round: if rng.below(4) == 0 { 1 + rng.below(rounds_begun) } else { rounds_begun },
    sprint: model.sprint_of(task) else 1,
  }
}

// Here tasks settle at once, so that most steps are on sprints.
fn draw_sprint_step(model: Model, edit rng: random.Rng) -> Step {
  if model.queue.first_where(it => model.size_of(it) is none) is some(task) {
    is_played = model.tasks[task].last() is some(present) and present.cards[0] is not none
    card: Card = [Card.size(2), :size(3), :size(4), :size(5)][rng.below(4)]
    action: Action = if is_played { :turn_over([1, 2]) } else { :play(card) }
    return Step { who: 0, action, task, round: model.tasks[task].size, sprint: 1 }
  }

  action: Action = match rng.below(16) {
    _ if model.queue.size < 2 => :add
    0 => :remove
    1 => :reword("B")
    2..=3 => :plan
    4 => :put_back
    5..=7 => :pull_in
    8..=9 => :finish
    else => :mark(rng.below(4) > 0)
  }

  // It's usually an open sprint, and a task that's in the right place for the action.
  open = model.sprints.keys().filter(it => not model.sprints[it].is_finished)
  is_fair = not open.is_empty() and rng.below(6) > 0
  sprint = if is_fair { open[rng.below(open.size)] } else { 1 + rng.below(model.sprints.size + 1) }
  listed = model.sprints.get(sprint)?.lines.map(line => line.task) else []
  places = if (action is :mark(_) | :put_back) == (rng.below(8) > 0) { listed } else { model.queue }
  known = places.filter(it => model.tasks.has(it))
  task = if known.is_empty() { model.queue.first() else 1 } else { known[rng.below(known.size)] }
  who = if action is :mark(_) or rng.below(10) == 0 { rng.below(3) } else { 0 }
  Step { who, action, task, round: model.tasks.get(task)?.size else 1, sprint }
}

// ## The model

// Each list has a place for each person.
data Round {
  title: Text,
  cards: List<Card?> = [none, none, none],
  explanations: List<Explanation?> = [none, none, none],
  is_revealed: Bool = false,
}

// The lowest and the highest size that were revealed.
fn Round.ends(self) -> (Int, Int)? {
  if not @is_revealed { return none }
  sizes = @cards.filter_map(card => if card is some(:size(size)) { Int(size) } else { none })
  (try sizes.min(), try sizes.max())
}

fn Round.size(self) -> Int? {
  (low, high) = try @ends()
  if high <= low + 1 { high } else { none }
}

fn Round.played(self, person: Int, size: Int) -> Bool {
  @cards[person] is some(:size(own)) and own == size
}

fn Round.asks(self, person: Int) -> Bool {
  (low, high) = @ends() else return false
  @size() is none and (@played(person, low) or @played(person, high))
}

fn Round.is_unheard(self) -> Bool {
  (low, high) = @ends() else return false
  heard = [0, 1, 2].filter(person => @explanations[person] is not none)
  @size() is none and not [low, high].all(end => heard.any(person => @played(person, end)))
}

// A task's title and points can't change while it's in a sprint, so they're noted as it goes in.
data Line { task: Int, title: Text, points: Int, is_extra: Bool, is_done: Bool = false }

data Sprint { lines: List<Line>, is_finished: Bool = false }

fn Sprint.points(self, counts: fn(Line) -> Bool) -> Int {
  @lines.filter(counts).sum(line => line.points)
}

data Model {
  tasks: Map<Int, List<Round>> = Map(),
  queue: List<Int> = [],
  sprints: Map<Int, Sprint> = Map(),
  carried_from: Map<Int, Int> = Map(),
  is_watching: List<Bool> = [false, false, false],
  tasks_added: Int = 0,
}

fn Model.size_of(self, task: Int) -> Int? { @tasks[task].last()?.size() }

// A task with no size has the ends of its latest round that had any, on the words that it has now.
fn Model.range_of(self, task: Int) -> (Int, Int)? {
  if @size_of(task) is not none { return none }
  on_these_words = @tasks[task].filter(round => round.title == @tasks[task].last()?.title)
  on_these_words.filter_map(round => round.ends()).last()
}

// How many tasks have a range, and the points at their low ends and at their high ends.
fn Model.range_total(self) -> (Int, Int, Int)? {
  var tasks = 0, least = 0, most = 0
  for task in @queue {
    (low, high) = @range_of(task) else continue
    tasks += 1
    least += [1, 2, 3, 5, 8, 13, 21][low]
    most += [1, 2, 3, 5, 8, 13, 21][high]
  }

  if tasks == 0 { none } else { (tasks, least, most) }
}

fn Model.line_for(self, task: Int, is_extra: Bool) -> Line? {
  present = try @tasks[task].last()
  Line { task, title: present.title, points: [1, 2, 3, 5, 8, 13, 21][try present.size()], is_extra }
}

// The sprint that a task is in now.
fn Model.sprint_of(self, task: Int) -> Int? {
  @sprints.keys().first_where(number => {
    sprint = @sprints[number]
    sprint.lines.any(line => line.task == task and (line.is_done or not sprint.is_finished))
  })
}

fn Model.velocity(self) -> (Int, Int)? {
  var finished = @sprints.keys().filter(it => @sprints[it].is_finished).sorted().reversed()
  finished.truncate(3)
  if finished.is_empty() { return none }
  (finished.sum(it => @sprints[it].points(line => line.is_done)) / finished.size, finished.size)
}

fn Model.fitting(self) -> List<Int> {
  var fitting = List<Int>(), points_left = 20
  for task in @queue {
    size = @size_of(task) else continue
    points_left -= [1, 2, 3, 5, 8, 13, 21][size]
    if points_left >= 0 { fitting.push(task) }
  }

  fitting
}

fn Model.allows(self, step: Step) -> Bool {
  if step.who != 0 and step.action is not (:play(_) | :explain | :watch(_) | :mark(_)) {
    return false
  }

  match step.action {
    :add | :watch(_) => true
    :plan => not @fitting().is_empty()
    :put_back | :mark(_) | :pull_in | :finish => @allows_on_sprint(step)
    else => @queue.has(step.task) and @allows_on_queued_task(step)
  }
}

fn Model.allows_on_sprint(self, step: Step) -> Bool {
  sprint = @sprints.get(step.sprint) else return false
  line = sprint.lines.first_where(it => it.task == step.task)
  not sprint.is_finished and match step.action {
    :put_back => line?.is_done == false
    :mark(_) => line is not none
    :pull_in => {
      @queue.has(step.task)
        and @line_for(step.task, true) is some(extra)
        and sprint.points(it => not it.is_done) + extra.points <= 20
    }
    else => true
  }
}

fn Model.allows_on_queued_task(self, step: Step) -> Bool {
  history = @tasks[step.task]
  (seen, present) = (history[step.round - 1], history[history.size - 1])
  is_fresh = step.round == history.size
  match step.action {
    :remove => is_fresh
    :reword(title) => {
      title == present.title
        or not history.any(round => round.title == title and round.is_unheard())
    }
    :play(card) =>
      is_fresh and not seen.is_revealed and (card is none or not @is_watching[step.who])
    :turn_over(without) => {
      thinking = [0, 1, 2].filter(person => seen.cards[person] is none and not @is_watching[person])
      is_fresh
        and not seen.is_revealed
        and seen.cards.any(card => card is not none)
        and thinking.all(person => without.has(person))
    }
    :explain => seen.asks(step.who) and (is_fresh or seen.is_unheard())
    :excuse(person) => seen.asks(person) and (is_fresh or seen.is_unheard())
    :revote => is_fresh and seen.is_revealed and not seen.is_unheard()
    else => true
  }
}

fn Model.apply(edit self, step: Step) {
  Step { who, task, .. } = step
  at = step.round - 1
  match step.action {
    :add => {
      @tasks_added += 1
      @tasks[@tasks_added] = [Round { title: "A" }]
      @queue.push(@tasks_added)
    }
    :remove => {
      _ = @tasks.swap_remove(task)
      @queue.retain(it => it != task)
    }
    :reword(title) => if @tasks[task].last()?.title != title { @tasks[task].push(Round { title }) }
    :play(card) => @tasks[task][at].cards[who] = card
    :turn_over(_) => @tasks[task][at].is_revealed = true
    :explain => @tasks[task][at].explanations[who] = :written("Why not?")
    :excuse(person) => {
      edit explanation = @tasks[task][at].explanations[person]
      if explanation is none { explanation = :excused }
    }
    :revote => {
      title = copy @tasks[task][at].title
      @tasks[task].push(Round { title })
    }
    :watch(is_watching) => @is_watching[who] = is_watching
    :move_to_end => @queue = @queue.filter(it => it != task) + [task]
    :plan => {
      fitting = @fitting()
      lines = fitting.filter_map(it => @line_for(it, false))
      @sprints[(@sprints.keys().max() else 0) + 1] = Sprint { lines }
      @queue.retain(it => not fitting.has(it))
    }
    :put_back => {
      @sprints[step.sprint].lines.retain(line => line.task != task)
      if @sprints[step.sprint].lines.is_empty() { _ = @sprints.swap_remove(step.sprint) }
      @queue.insert(0, task)
    }
    :mark(is_done) => for edit line in @sprints[step.sprint].lines {
      if line.task == task { line.is_done = is_done }
    }
    :pull_in => {
      extra = @line_for(task, true) else panic("it's settled")
      @sprints[step.sprint].lines.push(extra)
      @queue.retain(it => it != task)
    }
    :finish => {
      @sprints[step.sprint].is_finished = true
      carried = @sprints[step.sprint].lines.filter(it => not it.is_done).map(it => it.task)
      @queue = carried + @queue
      for number in carried { @carried_from[number] = step.sprint }
    }
  }
}

// ## The server

fn client(crew: Crew, person: Int) -> scenarios.TestClient {
  [copy crew.ann, copy crew.bo, copy crew.cy][person]
}

// Returns the reply's status.
fn send(crew: Crew, model: Model, step: Step) -> Int {
  (team_id, task) = (copy crew.team_id, step.task)
  (sender, seen) = (client(crew, step.who), Seen.of(RoundId { team_id, task, round: step.round }))
  call = match step.action {
    :add => Server.queue.add(team_id, "A")
    :remove => Server.wording.remove_task(seen)
    :reword(title) => {
      edited = Edit.of(crew.task(task).wording, Wording { title })
      return sender.post_call(Server.wording.change(team_id, task, edited)).status()
    }
    :play(card) => Server.rounds.play(seen, card)
    :turn_over(without) =>
      Server.rounds.reveal_cards(seen, without.map(person => crew.id_of(names[person])))
    :explain => Server.explaining.explain(seen, "Why not?")
    :excuse(person) => Server.explaining.mark_heard(seen, crew.id_of(names[person]), true)
    :revote => Server.explaining.start_next_round(seen)
    :watch(is_on) => Server.membership.set_watching(team_id, crew.id_of(names[step.who]), is_on)
    :move_to_end => Server.queue.move(team_id, task, none)
    :plan =>
      Server.sprints.plan(team_id, Seen.of(crew.queue().entries.filter(it => it.fit is :fits)))
    :put_back => Server.sprints.put_back(team_id, step.sprint, task)
    :mark(is_done) => Server.sprints.mark(team_id, step.sprint, task, is_done)
    :pull_in => {
      size = scale.Step.of(model.size_of(task) else 0) else panic("it's on the scale")
      candidate = Candidate { number: task, wording: crew.task(task).wording, size }
      Server.extras.pull_in(team_id, step.sprint, Seen.of(candidate))
    }
    :finish => {
      shown = crew.ann.send(Server.sprints.show(team_id, step.sprint))?.tasks else []
      Server.finishing.finish(team_id, step.sprint, Seen.of(shown))
    }
  }

  sender.post_call(call).status()
}

fn expect_same_queue(crew: Crew, model: Model) {
  Queue { entries, range_total, .. } = crew.queue()
  expect entries.map(it => it.number) == model.queue
  expect entries.map(it => it.size.map(size => Int(size)))
    == model.queue.map(task => model.size_of(task))
  expect entries.map(it => it.range.map(range => (Int(range.low), Int(range.high))))
    == model.queue.map(task => model.range_of(task))
  expect range_total.map(it => (it.tasks, it.low, it.high)) == model.range_total()
  expect entries.filter(it => it.fit is :fits).map(it => it.number) == model.fitting()
  expect entries.map(it => it.carried_from) == model.queue.map(task => model.carried_from.get(task))
}

fn expect_same_sprints(crew: Crew, model: Model, number: Int) {
  expect crew.velocity() == model.velocity()
  totals = model.sprints.keys().sorted().reversed().map(it => Totals {
    number: it,
    is_finished: model.sprints[it].is_finished,
    planned: model.sprints[it].points(line => not line.is_extra),
    extra: model.sprints[it].points(line => line.is_extra),
    done: model.sprints[it].points(line => line.is_done),
  })

  expect crew.cy.send(Server.sprints.list(crew.team_id)) == totals
  sprint = model.sprints.get(number) else return
  expect sprint.lines == crew.sprint(number).tasks.map(it => Line {
    task: it.number,
    title: it.title,
    points: it.points,
    is_extra: it.is_extra,
    is_done: it.is_done,
  })
}

fn expect_same_task(crew: Crew, model: Model, task: Int, viewer: Int) {
  reply = client(crew, viewer).send(Server.room.task(crew.team_id, task))
  expect (reply is not none) == model.tasks.has(task)
  shown = reply else return
  history = model.tasks[task]
  present = history[history.size - 1]
  face_down: List<Card?> = if present.is_revealed { [none, none, none] } else { present.cards }
  expect shown.wording.title == present.title and shown.my_card == face_down[viewer]
  seated = [0, 1, 2].filter(it => not model.is_watching[it] or face_down[it] is not none)
  expect shown.seats.map(seat => (seat.name, seat.has_played))
    == seated.map(it => (names[it], face_down[it] is not none))

  for at, round in history {
    revealed = if at + 1 == history.size {
      shown.revealed
    } else {
      shown.earlier.first_where(it => it.round == at + 1)
    }

    expect (revealed is not none) == round.is_revealed
    votes = revealed?.votes else continue
    expect revealed?.difference == if round.title == present.title { :same } else { :only_title }
    for person, name in names {
      vote = votes.first_where(it => it.name == name)
      expect vote?.card == round.cards[person] and vote?.explanation == round.explanations[person]
    }
  }

  if model.sprint_of(task) is some(sprint) {
    listed = crew.bo.send(Server.sprints.show(crew.team_id, sprint))?.tasks else []
    expect listed.count(it => it.number == task) == 1
  }
}
