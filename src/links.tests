// When a team's link is replaced: by a facilitator, or as someone is removed or disabled.
import calls { Seen }
import tasks
import test_tabs
import server/scenarios { TestClient, kill, start, wait }
import ./account { joined, signed_in }
import ./crew { code_of, owls }
import ./main { play }
import ./membership
import ./people { disable, enable }
import ./takeover
import ./teams

with scenarios

fn works(code: Str, visitor: TestClient) -> Bool {
  visitor.post_call(Server.membership.invitation(code)).status() == 200
}

test "only a facilitator sees the link, and an old one lets nobody in" {
  play(() => {
    crew = owls()
    expect crew.bo.send(Server.membership.roster(crew.team_id)).invitation_code is none
    expect crew.bo.send(Server.membership.replace_link(crew.team_id)) fails e
      and e.kind is :forbidden

    (old_code, di) = (crew.code(), joined("Di"))
    crew.ann.send(Server.membership.replace_link(crew.team_id))
    expect di.send(Server.membership.accept(old_code)) fails e and e.message.contains("new one")
    expect di.send(Server.membership.accept(crew.code())) == crew.team_id
  })
}

test "someone who was removed is a stranger, as the site's admin is" {
  play(() => {
    crew = owls()
    code = crew.code()
    crew.ann.send(Server.membership.remove(crew.team_id, crew.id_of("Bo")))
    expect crew.bo.send(Server.membership.accept(code)) fails e and e.kind is :not_found
    for stranger in [copy crew.bo, signed_in("admin")] {
      expect stranger.send(Server.membership.roster(crew.team_id)) fails e and e.kind is :not_found
    }
  })
}

test "a disabled facilitator can't come back by the link that she kept" with test_tabs {
  play(() => {
    crew = owls()
    (kept, ann_id, taking_over) =
      (crew.code(), crew.id_of("Ann"), Server.takeover.accept(crew.team_id))
    ann = crew.ann.open_tab(crew.path("/people"))
    disable(ann_id)

    alias = joined("Anna")
    expect alias.send(Server.membership.accept(kept)) fails e
      and e.message.contains("doesn't work any more")
    expect alias.send(taking_over) fails e and e.kind is :not_found

    crew.bo.send(taking_over)
    fresh = code_of(crew.bo, crew.team_id)
    expect fresh != kept and joined("Di").send(Server.membership.accept(fresh)) == crew.team_id

    // The Team screen that she left open isn't sent the new link.
    wait(5s)
    expect ann.received_text().contains(kept) and not ann.received_text().contains(fresh)

    enable(ann_id)
    expect code_of(signed_in("Ann"), crew.team_id) == fresh
    expect not works(kept, alias) and works(fresh, alias)
  })
}

test "disabling a member ends the links of just his teams, and he keeps his seat and his card" {
  play(() => {
    crew = owls()
    crew.add("Search")
    crew.cy.send(crew.playing(1, :size(4)))
    others = ["Larks", "Bats"].map(name => crew.ann.send(Server.teams.create(name, :fibonacci, 20)))
    codes = [crew.code(), code_of(crew.ann, others[0]), code_of(crew.ann, others[1])]
    _ = crew.cy.send(Server.membership.accept(codes[1]))
    (before, di) = (crew.task(1), joined("Di"))

    disable(crew.id_of("Cy"))
    expect codes.map(code => works(code, di)) == [false, false, true]
    kill()
    start([])
    expect codes.map(code => works(code, di)) == [false, false, true]
    expect crew.task(1) == before
    crew.round(1, [])
    expect crew.sizes() == [4]
  })
}

test "staff outside a team are shown nothing of it, and a refused request changes no link" {
  play(() => {
    crew = owls()
    (kept, cy_id, (clerk, _)) = (crew.code(), crew.id_of("Cy"), people.invited("clerk", :staff))
    signed_in("admin").send(Server.people.set_role(cy_id, :staff))
    for (sender, id) in [
      (copy clerk, copy cy_id),
      (copy clerk, "nobody"),
      (copy crew.bo, crew.id_of("Ann")),
    ] {
      expect sender.post_call(Server.people.set_disabled(id, true)).status() is 403 | 404
    }

    expect crew.code() == kept
    replies = [crew.id_of("Bo"), people.invited("loner").1].map(id => {
      clerk.post_call(Server.people.set_disabled(id, true))
    })

    expect replies[0].status() == 200 and replies[0].body == replies[1].body
    expect clerk.send(Server.membership.roster(crew.team_id)) fails e and e.kind is :not_found
    expect crew.code() != kept
  })
}

test "when someone joins just as another is disabled, the link still ends" {
  set_time_limit(2m)
  play(() => {
    crew = owls()
    (kept, di, admin) = (crew.code(), joined("Di"), signed_in("admin"))
    disabling = Server.people.set_disabled(crew.id_of("Cy"), true)
    statuses = simulate(only: [], () => {
      tasks.map_index(2, i => if i == 0 {
        admin.post_call(disabling).status()
      } else {
        di.post_call(Server.membership.accept(kept)).status()
      })
    })

    has_joined = not di.send(Server.teams.mine()).is_empty()
    expect statuses == [200, if has_joined { 200 } else { 404 }] and not works(kept, di)
  })
}
