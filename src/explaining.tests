import test_tabs { css }
import server/scenarios { wait }
import ./crew { owls }
import ./main { play }
import ./membership

with scenarios

test "the next round waits for each end, however many at one end have explained" {
  play(() => {
    crew = owls()
    crew.add("Search")
    seen = Seen.of(crew.task(1).id)
    revote = Server.explaining.start_next_round(seen)
    expect crew.ann.send(revote) fails e and e.message == "Reveal this round's cards first."

    tie = each(0, 6)
    crew.round(1, [:size(tie), :size(tie), :size(3)])
    crew.ann.send(Server.explaining.explain(seen, "We've done it before."))
    crew.bo.send(Server.explaining.explain(seen, "So we have."))
    expect crew.ann.send(revote) fails e and e.message.starts_with("First hear")

    excuse = Server.explaining.mark_heard(seen, crew.id_of("Cy"), true)
    expect crew.bo.send(excuse) fails e and e.kind is :forbidden
    crew.ann.send(excuse)
    expect crew.bo.send(revote) fails e and e.kind is :forbidden
    crew.ann.send(revote)
    expect crew.ann.send(revote) fails e and e.code == "changed_elsewhere"
    expect crew.played(1).is_empty() and crew.task(1).revealed is none
  })
}

test "only the ends explain, only after the reveal, and a mark doesn't erase their words" {
  play(() => {
    crew = owls()
    crew.add("Search")
    crew.play(1, [:size(2), :size(1), :size(3)])
    seen = Seen.of(crew.task(1).id)
    explanation = Server.explaining.explain(seen, "It's tiny.")
    expect crew.bo.send(explanation) fails e and e.kind is :forbidden
    crew.round(1, [])
    expect crew.ann.send(explanation) fails e and e.kind is :forbidden
    expect crew.ann.send(Server.explaining.mark_heard(seen, crew.id_of("Ann"), false)) fails e
      and e.kind is :invalid

    crew.bo.send(explanation)
    crew.ann.send(Server.explaining.mark_heard(seen, crew.id_of("Bo"), true))
    votes = crew.task(1).revealed?.votes else []
    expect votes.filter_map(vote => vote.explanation) == [:written("It's tiny.")]
  })
}

test "a split wording can't be brought back until both of its ends have been heard" {
  play(() => {
    crew = owls()
    crew.add("A")
    crew.round(1, [:size(0), :size(5)])
    split = Seen.of(crew.task(1).id)
    crew.reword(1, "A2")
    if each(false, true) { crew.round(1, [:size(2)]) }
    expect crew.reword(1, "A") fails e and e.message.contains("far apart")

    crew.bo.send(Server.explaining.explain(split, "It needs an index."))
    expect crew.reword(1, "A") fails e and e.message.contains("far apart")
    crew.ann.send(Server.explaining.mark_heard(split, crew.id_of("Ann"), true))
    crew.reword(1, "A")
    crew.round(1, [:size(3)])
    expect crew.sizes() == [3]
    expect crew.bo.send(Server.explaining.explain(split, "I always said 5.")) fails e
      and e.code == "changed_elsewhere"
  })
}

test "a task has a hundred rounds, and no more" {
  set_time_limit(2m)
  play(() => {
    crew = owls()
    crew.add("Search")
    for round in 1..100 {
      seen = Seen.of(RoundId { team_id: crew.team_id, task: 1, round })
      crew.ann.send(Server.rounds.play(seen, :unsure))
      crew.ann.send(crew.revealing(seen))
      crew.ann.send(Server.explaining.start_next_round(seen))
    }

    crew.round(1, [:size(2)])
    revote = Server.explaining.start_next_round(Seen.of(crew.task(1).id))
    expect crew.ann.send(revote) fails e and e.message.contains("up to 100 rounds")
    expect crew.reword(1, "Fuzzy search") fails e and e.message.contains("up to 100 rounds")
    expect crew.sizes() == [2] and crew.task(1).earlier.size == 99
  })
}

test "a split round is explained and played again, until it settles" with test_tabs {
  play(() => {
    crew = owls()
    crew.add("Search")
    crew.round(1, [:size(3), :size(1), :size(5)])
    (ann, bo) = (crew.ann.open_tab(crew.path()), crew.bo.open_tab(crew.path()))
    expect bo.is_visible("Far apart, from 2 to 13")
    expect bo.texts(css(".outlier .face")) == ["2", "13"]
    expect bo.texts(css(".one-end h3")) == ["Lowest: 2", "Highest: 13"]
    expect bo.texts(css(".voice strong")) == ["Bo", "Cy"]
    expect ann.is_disabled("Start another round") and not ann.is_visible("Your reason")
    expect not bo.is_visible("Excuse Cy") and not bo.is_visible("Start another round")

    bo.type("Your reason", "The index exists.")
    bo.click("Share")
    ann.click("Cy said it aloud")
    expect ann.texts(css(".voice p")) == ["“The index exists.”", "Explained aloud"]
    ann.click("Start another round")
    wait(2s)
    bo.click("Play 5")
    expect crew.played(1) == ["Bo"]
    crew.round(1, [:size(3)])
    wait(2s)
    expect bo.is_visible("Settled at 5") and bo.is_visible("Nobody played a different size.")

    ann.click("Estimate again…")
    ann.click("Estimate again")
    expect crew.sizes() == [none]
  })
}

test "an earlier round is heard on the page, and its words come back" with test_tabs {
  play(() => {
    crew = owls()
    crew.add("A")
    crew.round(1, [:size(0), :size(5)])
    crew.reword(1, "A2")
    (ann, bo) = (crew.ann.open_tab(crew.path()), crew.bo.open_tab(crew.path()))
    ann.click("Reword")
    ann.type("Title", "A")
    ann.click("Save")
    expect ann.has_text(css("dialog"), "First hear both ends, under Earlier rounds.")
    ann.click("Cancel")

    bo.click("Hear both ends")
    bo.type("Your reason", "It needs an index.")
    bo.click("Share")
    for step in ["Hear both ends", "Ann said it aloud", "Reword"] { ann.click(step) }
    ann.type("Title", "A")
    ann.click("Save")
    expect ann.texts(css("h1")) == ["A"] and not ann.is_visible("Hear both ends")
    expect ann.texts(css(".earlier-round p"))
      == ["Ann: Explained aloud", "Bo: “It needs an index.”"]
  })
}

test "someone who was removed after the reveal still has to be heard or excused" with test_tabs {
  play(() => {
    crew = owls()
    crew.add("Search")
    crew.round(1, [:size(0), :size(3), :size(5)])
    crew.ann.send(Server.membership.remove(crew.team_id, crew.id_of("Cy")))
    ann = crew.ann.open_tab(crew.path())
    expect ann.texts(css(".voice strong")) == ["Ann", "Cy"]
    expect ann.texts(css(".voice p")) == ["Asked to explain…"]

    ann.click("Ann said it aloud")
    expect ann.is_disabled("Start another round")
    expect crew.ann.send(Server.explaining.start_next_round(Seen.of(crew.task(1).id))) fails e
      and e.message.starts_with("First hear")

    for step in ["Excuse Cy", "Start another round"] { ann.click(step) }
    expect ann.texts(css(".seat .name")) == ["Ann", "Bo"]
    expect ann.texts(css(".earlier-round .person")) == ["1 Ann", "5 Bo", "13 Cy"]
    expect ann.texts(css(".earlier-round p")) == ["Ann: Explained aloud", "Cy: Excused"]
    expect ann.texts(css(".entry .range")) == ["Cards: 1 to 13"]
  })
}
