// The team that most scenes begin with, and the helpers that they share. One such as `reword` acts
// at once, as Ann unless it says otherwise. One such as `rewording` only makes the call, from what
// Ann sees now, so that a test can choose who sends it and when.
import calls { Edit, Seen }
import test_tabs { BrowserTab, css }
import server/scenarios { TestClient }
import ../share/cards { Card }
import ../share/scale { Scale, Step }
import ./account { joined }
import ./explaining
import ./extras { Candidate }
import ./finishing
import ./membership
import ./queue { Queue }
import ./room { RoundId, TaskView }
import ./rounds
import ./sprints { SprintView }
import ./teams { Capacity }
import ./velocity
import ./wording { Wording }

// Ann facilitates the Owls, who have a capacity of 20.
pub data Crew { team_id: Text, ann: TestClient, bo: TestClient, cy: TestClient }

pub fn owls(scale: Scale = :fibonacci) -> Crew {
  ann = joined("Ann")
  team_id = ann.send(Server.teams.create("Owls", scale, 20))
  crew = Crew { team_id, ann, bo: joined("Bo"), cy: joined("Cy") }
  _ = crew.bo.send(Server.membership.accept(crew.code()))
  _ = crew.cy.send(Server.membership.accept(crew.code()))
  crew
}

// The address of one of the team's screens.
pub fn Crew.path(self, rest: Str = "") -> Text { "/teams/{@team_id}{rest}" }

pub fn Crew.set_capacity(self, points: Capacity) {
  _ = @ann.send(Server.teams.set_capacity(@team_id, Edit.of(@queue().capacity, points)))
}

// ## People

// The code in a team's invitation link.
pub fn code_of(facilitator: TestClient, team_id: Str) -> Text {
  facilitator.send(Server.membership.roster(team_id)).invitation_code else panic("they facilitate")
}

pub fn Crew.code(self) -> Text { code_of(@ann, @team_id) }

pub fn Crew.id_of(self, name: Str) -> Text {
  people = @ann.send(Server.membership.roster(@team_id)).people
  people.first_where(person => person.name == name)?.id else panic("they aren't in the team")
}

pub fn Crew.set_facilitator(self, name: Str, is_facilitator: Bool) {
  @ann.send(Server.membership.set_facilitator(@team_id, @id_of(name), is_facilitator))
}

pub fn Crew.watching(self, name: Str, is_watching: Bool) -> calls.ExportCall<()> {
  Server.membership.set_watching(@team_id, @id_of(name), is_watching)
}

// ## Tasks

pub fn Crew.add(self, titles: Str) { @ann.send(Server.queue.add(@team_id, titles)) }

pub fn Crew.queue(self) -> Queue { @ann.send(Server.queue.show(@team_id)) }

// The queue's titles, in order.
pub fn Crew.titles(self) -> List<Text> { @queue().entries.map(entry => entry.title) }

// Each queued task's step on the scale.
pub fn Crew.sizes(self) -> List<Step?> { @queue().entries.map(entry => entry.size) }

// A task as Ann sees it.
pub fn Crew.task(self, number: Int) -> TaskView {
  @ann.send(Server.room.task(@team_id, number)) else panic("there's no such task")
}

pub fn Crew.rewording(
  self,
  number: Int,
  title: Str,
  details: Str = "",
) -> calls.ExportCall<Wording> {
  edited = Edit.of(@task(number).wording, Wording { title, details })
  Server.wording.change(@team_id, number, edited)
}

pub fn Crew.reword(self, number: Int, title: Str, details: Str = "") {
  _ = @ann.send(@rewording(number, title, details: details))
}

pub fn Crew.remove_task(self, number: Int) {
  @ann.send(Server.wording.remove_task(Seen.of(@task(number).id)))
}

// ## Rounds

// Plays the sender's card in the task's present round. None takes it back.
pub fn Crew.playing(self, number: Int, card: Card?) -> calls.ExportCall<()> {
  Server.rounds.play(Seen.of(@task(number).id), card)
}

// Ann plays the first of these cards, Bo the second and Cy the third.
pub fn Crew.play(self, number: Int, played: [Card]) {
  (players, seen) = ([copy @ann, copy @bo, copy @cy], Seen.of(@task(number).id))
  for i, card in played { players[i].send(Server.rounds.play(seen, card)) }
}

// The names of those whose cards are face down.
pub fn Crew.played(self, number: Int) -> List<Text> {
  @task(number).seats.filter(seat => seat.has_played).map(seat => seat.name)
}

// The label of the card that a tab shows as picked, as a list of one or none.
pub fn raised(tab: BrowserTab) -> List<Text> { tab.texts(css(".hand [aria-pressed=true]")) }

// A reveal that waits for nobody.
pub fn Crew.revealing(self, seen: Seen<RoundId>) -> calls.ExportCall<()> {
  people = @ann.send(Server.membership.roster(@team_id)).people
  Server.rounds.reveal_cards(seen, people.map(person => person.id))
}

// Plays these cards, and reveals them.
pub fn Crew.round(self, number: Int, played: [Card]) {
  @play(number, played)
  @ann.send(@revealing(Seen.of(@task(number).id)))
}

// Hears from anyone who is asked to explain, and starts the task's next round.
pub fn Crew.revote(self, number: Int) {
  task = @task(number)
  revealed = task.revealed else panic("it has been revealed")
  for vote in revealed.votes.filter(it => revealed.verdict.asks_about(it.card)) {
    @ann.send(Server.explaining.mark_heard(Seen.of(task.id), vote.player_id, false))
  }

  @ann.send(Server.explaining.start_next_round(Seen.of(task.id)))
}

// ## Sprints

// Sprint 1 has A (8), B (5) and C (3), and the queue has D (5), E (8) and F, which has no size.
// They're tasks 1 to 6.
pub fn sprinting_owls() -> Crew {
  crew = owls()
  crew.add("A\nB\nC\nD\nE\nF")
  for i, step in [4, 3, 2, 3, 4] { crew.round(i + 1, [:size(step)]) }
  crew.ann.send(crew.planning())
  crew
}

// Plans the tasks that fit now.
pub fn Crew.planning(self) -> calls.ExportCall<()> {
  Server.sprints.plan(@team_id, Seen.of(@queue().entries.filter(it => it.fit is :fits)))
}

pub fn Crew.sprint(self, number: Int) -> SprintView {
  shown = @ann.send(Server.sprints.show(@team_id, number)) else panic("there are no sprints")
  expect shown.number == number
  shown
}

// Bo marks these tasks done.
pub fn Crew.mark(self, sprint: Int, tasks: [Int]) {
  for task in tasks { @bo.send(Server.sprints.mark(@team_id, sprint, task, true)) }
}

// Pulls in a settled task, with the wording and the size that it has now.
pub fn Crew.pulling(self, sprint: Int, task: Int) -> calls.ExportCall<()> {
  offered = @ann.send(Server.extras.candidates(@team_id)).first_where(it => it.number == task)
  Server.extras.pull_in(@team_id, sprint, Seen.of(offered else panic("it isn't settled")))
}

// Finishes a sprint as it stands now.
pub fn Crew.finishing(self, sprint: Int) -> calls.ExportCall<()> {
  Server.finishing.finish(@team_id, sprint, Seen.of(@sprint(sprint).tasks))
}

// The velocity as Bo sees it, and how many sprints it comes from.
pub fn Crew.velocity(self) -> (Int, Int)? {
  @bo.send(Server.velocity.show(@team_id)).map(it => (it.points, it.sprints))
}
