import calls { Edit, Seen }
import server/access_test { Customer }
import server/scenarios { TestClient, anonymous }
import server/two_worlds
import ./account { joined, signed_in }
import ./addresses { second_cy }
import ./crew { Crew, code_of, owls }
import ./explaining
import ./main { play }
import ./membership
import ./people { disable, invited }
import ./queue
import ./room
import ./rounds
import ./sprints
import ./takeover
import ./teams
import ./velocity
import ./wording { Wording }

// This fails if a user can see or change what's another's, or use what's only for staff. It finds
// each export by itself.
test "each route keeps users apart" with scenarios {
  set_time_limit(5m)
  access_test.run(play, set_up_users, [
    :shared("/_calls/account/join"),
    :shared("/_calls/reset/*"),
    // An invitation works for whoever has its link.
    :shared_input("/_calls/membership/invitation /_calls/membership/accept", "code"),
  ])
}

// The test above lets a `:shared` route send anything. This one plays a scene twice, changing only
// a secret, and fails if any route then sends an outsider something different.
test "only staff can tell what a member's email address is" with scenarios {
  set_time_limit(5m)
  two_worlds.run(play, worlds => {
    (admin, (bo, _)) = (signed_in("admin"), invited("bo"))
    _ = worlds.secretly_either(
      owner: admin,
      outsiders: [bo, anonymous()],
      () => admin.post_call(Server.people.invite("Ann", "ann@example.com", :member)),
      () => admin.post_call(Server.people.invite("Ann", "amy@example.com", :member)),
    )
  })
}

test "no reply to a member has a teammate's address, even if they used to facilitate"
    with scenarios {
  set_time_limit(5m)

  // The test lends the outsiders the newcomer's mailed code and password, which no teammate has.
  as_the_newcomer: [Str] = ["POST /_calls/account/join", "POST /_calls/account/sign_in"]
  two_worlds.run(play, worlds => {
    crew = owls()
    crew.add("Search")
    for is_facilitator in [true, false] { crew.set_facilitator("Bo", is_facilitator) }

    _ = worlds.secretly_either(
      owner: crew.ann,
      outsiders: [copy crew.bo, copy crew.cy],
      () => join_and_play(crew, second_cy("bo2")),
      () => join_and_play(crew, second_cy("al2")),
    )

    crew.round(1, [:size(0)])
  }, except: as_the_newcomer)
}

fn join_and_play(crew: Crew, newcomer: TestClient) -> scenarios.Reply {
  _ = newcomer.send(Server.membership.accept(crew.code()))
  newcomer.post_call(crew.playing(1, :size(5)))
}

test "nobody can tell which card someone else has played" with scenarios {
  set_time_limit(5m)
  two_worlds.run(play, worlds => { _ = with_secret_card(edit worlds) }, except: [
    "POST /_calls/rounds/reveal_cards",
  ])
}

test "a card that a rewording threw away stays secret, even through a reveal" with scenarios {
  set_time_limit(5m)
  two_worlds.run(play, worlds => {
    crew = with_secret_card(edit worlds)
    crew.reword(1, "Fuzzy search")
    crew.round(1, [:size(3)])
  })
}

// Bo plays a small card in one world, and a large one in the other. His card on a second task is
// small in both, so that comparing the two would be noticed.
fn with_secret_card(edit worlds: two_worlds.Worlds) -> Crew {
  crew = owls()
  crew.add("Search\nExport")
  crew.play(2, [:size(1), :size(1)])
  crew.play(1, [:size(1)])
  seen = Seen.of(crew.task(1).id)
  _ = worlds.secretly_either(
    owner: crew.bo,
    outsiders: [copy crew.ann, copy crew.cy, signed_in("admin")],
    () => crew.bo.post_call(Server.rounds.play(seen, :size(1))),
    () => crew.bo.post_call(Server.rounds.play(seen, :size(6))),
  )

  _ = crew.bo.send(Server.room.task(crew.team_id, 1))
  crew
}

// List what a lower role may use after `except`, so that a route that's added later is refused too.
const only_for_admins = """
  /_calls/people/* except /_calls/people/list /_calls/people/invite /_calls/people/withdraw
  /_calls/people/set_disabled
  """

// This is called for each of two users, on one server. If the test can't make an export work, it
// prints a line to add here, and a release waits for that.
fn set_up_users(name: Str) -> Customer {
  (user, signed_out, admin) = (joined(name), joined("old-{name}"), signed_in("admin"))
  expect signed_out.post("/_calls/sign_out", "").status() == 204
  ((clerk, _), (leaver, leaver_id)) =
    (invited("clerk-{name}", :staff), invited("left-{name}", :staff))
  admin.send(Server.people.invite(name, "asked-{name}@example.com", :member))
  (member, removed) = (joined("member-{name}"), joined("removed-{name}"))
  team_id = user.send(Server.teams.create(name, :fibonacci, 20))
  crew = Crew { team_id, ann: user, bo: member, cy: removed }
  for newcomer in [copy member, copy removed] {
    _ = newcomer.send(Server.membership.accept(crew.code()))
  }

  removal = Server.membership.remove(team_id, crew.id_of("removed-{name}"))
  take_over_a_team(user, name)
  use_every_feature(crew, name)
  Customer {
    people: [copy user, copy member],
    staff: [copy admin, copy clerk],  // They may see every user's account.
    staff_only: ["/_calls/people/*"],
    refused: [
      (signed_out, "/_calls/account/my_name"),
      (clerk, only_for_admins),
      (member, only_for_facilitators),
    ],
    leavers: [
      (leaver, admin.new_call(Server.people.set_disabled(leaver_id, true))),
      (removed, user.new_call(removal)),
    ],
  }
}

const only_for_facilitators = """
  /_calls/queue/* /_calls/wording/* /_calls/rounds/* /_calls/explaining/* /_calls/sprints/*
  /_calls/teams/* /_calls/membership/replace_link /_calls/membership/set_facilitator
  /_calls/extras/* /_calls/finishing/*
  except /_calls/queue/show /_calls/rounds/play /_calls/explaining/explain /_calls/sprints/show
  /_calls/sprints/list /_calls/sprints/mark /_calls/teams/mine /_calls/teams/summary /_calls/teams/create
  """

// Leaves the team with a task at each stage, and shows the test calls that work.
fn use_every_feature(crew: Crew, name: Str) {
  Crew { team_id, ann, .. } = crew
  ann.send(Server.membership.set_facilitator(team_id, crew.id_of("member-{name}"), false))
  _ = ann.send(Server.teams.rename(team_id, Edit.of(name, name)))
  _ = ann.send(Server.teams.set_capacity(team_id, Edit.of(20, 20)))

  crew.add("{name} planned\n{name} settled\n{name} split\n{name} open\n{name} put back")
  crew.add("{name} extra")
  for number in [1, 2, 5, 6] { crew.play(number, [:size(1), :size(1), :size(1)]) }
  crew.play(3, [:size(1), :size(5), :size(3)])
  (own_id, open_wording) = (crew.id_of(name), crew.task(4).wording)
  [planned, settled, split, put_back] =
    [1, 2, 3, 5].map(number => Seen.of(crew.task(number).id)) else panic("there are four")

  // A member is only tried on a call that works once if nothing after it involves them.
  for seen in [planned, put_back] { ann.send(Server.rounds.reveal_cards(seen, [])) }
  ann.send(
    Server.sprints.plan(team_id, Seen.of(crew.queue().entries.filter(it => it.fit is :fits)))
  )
  for seen in [settled, split] { ann.send(Server.rounds.reveal_cards(seen, [])) }
  ann.send(Server.explaining.mark_heard(split, own_id, false))
  ann.send(Server.explaining.explain(split, "{name}'s reason"))
  edited = Edit.of(open_wording, Wording { title: "{name} reworded" })
  _ = ann.send(Server.wording.change(team_id, 4, edited))
  ann.send(Server.rounds.play(Seen.of(room.RoundId { team_id, task: 4, round: 2 }), :size(1)))
  ann.send(Server.queue.move(team_id, 4, 2))
  ann.send(Server.queue.put_on_table(team_id, 4))
  ann.send(Server.sprints.mark(team_id, 1, 1, true))
  ann.send(Server.sprints.put_back(team_id, 1, 5))
  ann.send(Server.explaining.start_next_round(put_back))
  finish_a_sprint(crew)
  ann.send(Server.teams.delete(ann.send(Server.teams.create(name, :shirts, 5)), name))
}

// Sprint 2 ends with an extra, and carries both its tasks over.
fn finish_a_sprint(crew: Crew) {
  crew.ann.send(crew.planning())
  extra = room.RoundId { team_id: crew.team_id, task: 6, round: 1 }
  crew.ann.send(Server.rounds.reveal_cards(Seen.of(extra), []))
  crew.ann.send(crew.pulling(2, 6))
  crew.ann.send(crew.finishing(2))
  _ = crew.ann.send(Server.velocity.show(crew.team_id))
}

fn take_over_a_team(user: TestClient, name: Str) {
  (founder, founder_id) = invited("founder-{name}")
  team_id = founder.send(Server.teams.create("{name} stuck", :fibonacci, 20))
  _ = user.send(Server.membership.accept(code_of(founder, team_id)))
  disable(founder_id)
  user.send(Server.takeover.accept(team_id))
}
