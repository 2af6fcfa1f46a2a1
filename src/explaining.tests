import test_tabs { css }
import server/scenarios { wait }
import ./crew { owls }
import ./main { play }

with scenarios

test "the next round waits for each end, however many at one end have explained" {
  play(() => {
    crew = owls()
    crew.add("Search")
    seen = Seen.of(crew.task(1).id)
    revote = Server.explaining.start_next_round(seen)
    expect crew.ann.send(revote) fails e and e.message == "Reveal this round's cards first."

    tie = each(0, 6)
    crew.round(1, [:size(tie), :size(tie), :size(3)])
    crew.ann.send(Server.explaining.explain(seen, "We've done it before."))
    crew.bo.send(Server.explaining.explain(seen, "So we have."))
    expect crew.ann.send(revote) fails e and e.message.starts_with("First hear")

    excuse = Server.explaining.mark_heard(seen, crew.id_of("Cy"), true)
    expect crew.bo.send(excuse) fails e and e.kind is :forbidden
    crew.ann.send(excuse)
    expect crew.bo.send(revote) fails e and e.kind is :forbidden
    crew.ann.send(revote)
    expect crew.ann.send(revote) fails e and e.code == "changed_elsewhere"
    expect crew.played(1).is_empty() and crew.task(1).revealed is none
  })
}

test "only the ends explain, only after the reveal, and a mark doesn't erase their words" {
  play(() => {
    crew = owls()
    crew.add("Search")
    crew.play(1, [:size(2), :size(1), :size(3)])
    seen = Seen.of(crew.task(1).id)
    explanation = Server.explaining.explain(seen, "It's tiny.")
    expect crew.bo.send(explanation) fails e and e.kind is :forbidden
    crew.round(1, [])
    expect crew.ann.send(explanation) fails e and e.kind is :forbidden
    expect crew.ann.send(Server.explaining.mark_heard(seen, crew.id_of("Ann"), false)) fails e
      and e.kind is :invalid

    crew.bo.send(explanation)
    crew.ann.send(Server.explaining.mark_heard(seen, crew.id_of("Bo"), true))
    votes = crew.task(1).revealed?.votes else []
    expect votes.filter_map(vote => vote.explanation) == [:written("It's tiny.")]
  })
}

test "a split round is explained and played again, until it settles" with test_tabs {
  play(() => {
    crew = owls()
    crew.add("Search")
    crew.round(1, [:size(3), :size(1), :size(5)])
    (ann, bo) = (crew.ann.open_tab(crew.path()), crew.bo.open_tab(crew.path()))
    expect bo.is_visible("Far apart, from 2 to 13")
    expect bo.texts(css(".outlier .face")) == ["2", "13"]
    expect bo.texts(css(".one-end h3")) == ["Lowest: 2", "Highest: 13"]
    expect bo.texts(css(".voice strong")) == ["Bo", "Cy"]
    expect ann.is_disabled("Start another round") and not ann.is_visible("Your reason")
    expect not bo.is_visible("Excuse Cy") and not bo.is_visible("Start another round")

    bo.type("Your reason", "The index exists.")
    bo.click("Share")
    ann.click("Cy said it aloud")
    expect ann.texts(css(".voice p")) == ["“The index exists.”", "Explained aloud"]
    ann.click("Start another round")
    wait(2s)
    bo.click("Play 5")
    expect crew.played(1) == ["Bo"]
    crew.round(1, [:size(3)])
    wait(2s)
    expect bo.is_visible("Settled at 5") and bo.is_visible("Nobody played a different size.")

    ann.click("Estimate again…")
    ann.click("Estimate again")
    expect crew.sizes() == [none]
  })
}
