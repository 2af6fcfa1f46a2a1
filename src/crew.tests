// The team that most scenes begin with.
import calls { Edit, Seen }
import server/scenarios { TestClient }
import ../share/cards { Card }
import ../share/scale { Scale, Step }
import ./account { joined }
import ./extras { Candidate }
import ./finishing
import ./membership
import ./queue { Queue }
import ./room { RoundId, TaskView }
import ./rounds
import ./sprints { SprintView }
import ./teams
import ./velocity
import ./wording { Wording }

// Ann facilitates the Owls, who have a capacity of 20.
pub data Crew { team_id: Text, ann: TestClient, bo: TestClient, cy: TestClient }

pub fn owls(scale: Scale = :fibonacci) -> Crew {
  ann = joined("Ann")
  team_id = ann.send(Server.teams.create("Owls", scale, 20))
  crew = Crew { team_id, ann, bo: joined("Bo"), cy: joined("Cy") }
  _ = crew.bo.send(Server.membership.accept(crew.code()))
  _ = crew.cy.send(Server.membership.accept(crew.code()))
  crew
}

pub fn Crew.code(self) -> Text {
  @ann.send(Server.membership.roster(@team_id)).invitation_code else panic("Ann facilitates")
}

pub fn Crew.id_of(self, name: Str) -> Text {
  people = @ann.send(Server.membership.roster(@team_id)).people
  people.first_where(person => person.name == name)?.id else panic("they aren't in the team")
}

// The address of one of the team's screens.
pub fn Crew.path(self, rest: Str = "") -> Text { "/teams/{@team_id}{rest}" }

pub fn Crew.add(self, titles: Str) { @ann.send(Server.queue.add(@team_id, titles)) }

pub fn Crew.queue(self) -> Queue { @ann.send(Server.queue.show(@team_id)) }

// A task as Ann sees it.
pub fn Crew.task(self, number: Int) -> TaskView {
  @ann.send(Server.room.task(@team_id, number)) else panic("there's no such task")
}

pub fn Crew.reword(self, number: Int, title: Str) {
  edited = Edit.of(@task(number).wording, Wording { title })
  _ = @ann.send(Server.wording.change(@team_id, number, edited))
}

// Ann plays the first of these cards, Bo the second and Cy the third.
pub fn Crew.play(self, number: Int, played: [Card]) {
  (players, seen) = ([copy @ann, copy @bo, copy @cy], Seen.of(@task(number).id))
  for i, card in played { players[i].send(Server.rounds.play(seen, card)) }
}

// The names of those whose cards are face down.
pub fn Crew.played(self, number: Int) -> List<Text> {
  @task(number).seats.filter(seat => seat.has_played).map(seat => seat.name)
}

// A reveal that waits for nobody.
pub fn Crew.revealing(self, seen: Seen<RoundId>) -> calls.ExportCall<()> {
  people = @ann.send(Server.membership.roster(@team_id)).people
  Server.rounds.reveal_cards(seen, people.map(person => person.id))
}

// Plays these cards, and reveals them.
pub fn Crew.round(self, number: Int, played: [Card]) {
  @play(number, played)
  @ann.send(@revealing(Seen.of(@task(number).id)))
}

// Each queued task's step on the scale.
pub fn Crew.sizes(self) -> List<Step?> { @queue().entries.map(entry => entry.size) }

// ## Sprints

// Sprint 1 has A (8), B (5) and C (3), and the queue has D (5), E (8) and F, which has no size.
// They're tasks 1 to 6.
pub fn sprinting_owls() -> Crew {
  crew = owls()
  crew.add("A\nB\nC\nD\nE\nF")
  for i, step in [4, 3, 2, 3, 4] { crew.round(i + 1, [:size(step)]) }
  crew.ann.send(crew.planning())
  crew
}

// Plans the tasks that fit now.
pub fn Crew.planning(self) -> calls.ExportCall<()> {
  Server.sprints.plan(@team_id, Seen.of(@queue().entries.filter(it => it.fit is :fits)))
}

pub fn Crew.sprint(self, number: Int) -> SprintView {
  shown = @ann.send(Server.sprints.show(@team_id, number)) else panic("there are no sprints")
  expect shown.number == number
  shown
}

// Bo marks these tasks done.
pub fn Crew.mark(self, sprint: Int, tasks: [Int]) {
  for task in tasks { @bo.send(Server.sprints.mark(@team_id, sprint, task, true)) }
}

// Pulls in a settled task, with the wording and the size that it has now.
pub fn Crew.pulling(self, sprint: Int, task: Int) -> calls.ExportCall<()> {
  offered = @ann.send(Server.extras.candidates(@team_id)).first_where(it => it.number == task)
  Server.extras.pull_in(@team_id, sprint, Seen.of(offered else panic("it isn't settled")))
}

// Finishes a sprint as it stands now.
pub fn Crew.finishing(self, sprint: Int) -> calls.ExportCall<()> {
  Server.finishing.finish(@team_id, sprint, Seen.of(@sprint(sprint).tasks))
}

// The velocity as Bo sees it, and how many sprints it comes from.
pub fn Crew.velocity(self) -> (Int, Int)? {
  @bo.send(Server.velocity.show(@team_id)).map(it => (it.points, it.sprints))
}

// The queue's titles, in order.
pub fn Crew.titles(self) -> List<Text> { @queue().entries.map(entry => entry.title) }
