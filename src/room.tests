// What the room shows of a round, and where the team goes next.
import calls { Seen }
import test_tabs { css, open_tab }
import server/scenarios { wait }
import ./account { join_by_form, joined }
import ./crew { owls }
import ./main { play }
import ./membership

with scenarios

test "close cards settle at the larger size, and the team moves on" with test_tabs {
  play(() => {
    crew = owls()
    crew.add("Search\nExport\nLogin")
    crew.round(2, [:size(0)])
    crew.play(1, [:size(3), :size(4), :unsure])
    (ann, bo) = (crew.ann.open_tab(crew.path()), crew.bo.open_tab(crew.path()))
    expect not bo.is_visible("Reveal the cards")
    ann.click("Reveal the cards")
    wait(2s)
    expect bo.is_visible("Settled at 8") and not bo.is_visible("Next task")
    expect bo.has_text(css(".outcome"), "the larger size stands")
    expect bo.texts(css(".pile .name")) == ["Ann", "Bo", "Cy"]
    expect bo.texts(css(".pile .face")) == ["5", "8", "?"]
    expect bo.texts(css(".pile.chosen .name")) == ["Bo"]
    expect bo.texts(css(".entry .size-chip")) == ["8", "1", "–"]

    ann.click("Next task")
    wait(2s)
    expect bo.texts(css("h1")) == ["Login"]
  })
}

test "Next task goes on down the queue before it returns to a skipped task" with test_tabs {
  play(() => {
    crew = owls()
    crew.add("Search\nExport\nLogin")
    for number in 1..=3 { crew.round(number, [:unsure]) }
    ann = crew.ann.open_tab(crew.path())
    for title in ["Export", "Login", "Search"] {
      ann.click("Next task")
      expect ann.has_text(css("h1"), title)
    }
  })
}

test "a long name is shown whole at each stage of a round, even on a phone" with test_tabs {
  set_time_limit(2m)
  play(() => {
    crew = owls()
    crew.add("Search")
    newcomer = joined("Christopher_Fotheringham")
    _ = newcomer.send(Server.membership.accept(crew.code()))
    newcomer.send(crew.playing(1, :size(6)))
    (is_revealed, is_earlier) = each((false, false), (true, false), (true, true))
    if is_revealed { crew.round(1, [:size(0), :size(3), :unsure]) }
    if is_earlier { crew.reword(1, "Fuzzy search") }

    ann = crew.ann.open_tab(crew.path())
    expect ann.has_text(css("article"), "Christopher_Fotheringham")
    for width in [1280, 700, 360] {
      ann.resize(width, 800)
      expect not ann.overflows_horizontally(css("html, .name, .voice, .earlier-round"))
    }
  })
}

test "the example in README.md works as it's written" with test_tabs {
  play(() => {
    ann = open_tab("/")
    join_by_form(ann, "Ann")
    ann.type("Team name", "Owls")
    ann.type("Capacity in points", "20")
    for step in ["Start the team", "Invite your team", "Copy the link"] { ann.click(step) }
    link = ann.copied() else panic("she copied it")
    code = link.cut_last('/').1 else panic("it ends in a code")
    bo = open_tab("/join/{code}", browser: "private")
    join_by_form(bo, "Bo")
    bo.click("Join the team")

    ann.click("Estimate")
    ann.type("New tasks", "Search")
    for step in ["Add", "Play 3"] { ann.click(step) }
    wait(2s)
    bo.click("Play 5")
    wait(2s)
    ann.click("Reveal the cards")
    wait(2s)
    for tab in [ann, bo] {
      expect tab.is_visible("Settled at 5") and tab.is_visible("5 of 20 points")
      expect tab.texts(css(".entry small")) == ["Fits"]
    }
  })
}
