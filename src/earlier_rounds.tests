// What an earlier round shows: its cards, its reasons and the words that it was played on.
import calls { Seen }
import test_tabs { BrowserTab, css }
import server/scenarios { wait }
import ./crew { Crew, owls }
import ./explaining
import ./main { play }

with scenarios, test_tabs

// What each earlier round says, latest first, once the tab has caught up.
fn remarks(tab: BrowserTab) -> List<Text> {
  wait(2s)
  List.filled_by(tab.count(css(".earlier-round")), i => {
    tab.texts(css(".earlier-round:nth-of-type({i + 1}) p")).join(" / ")
  })
}

test "earlier rounds show their cards, reasons and old wording, latest first" {
  play(() => {
    crew = owls()
    crew.add("Search")
    crew.round(1, [:size(5), :size(0)])
    crew.bo.send(Server.explaining.explain(Seen.of(crew.task(1).id), "Titles only?"))
    crew.reword(1, "Search by title")
    crew.round(1, [:unsure])
    crew.revote(1)
    crew.round(1, [:size(1)])

    cy = crew.cy.open_tab(crew.path())
    expect cy.texts(css(".earlier-round h3"))
      == ["Every card was unsure", "Far apart, from 1 to 13"]
    expect cy.texts(css(".earlier-round .person")) == ["Unsure Ann", "1 Bo", "13 Ann"]
    expect cy.texts(css(".earlier-round p"))
      == ["Played on an old wording: “Search”", "Bo: “Titles only?”"]
  })
}

test "an earlier round shows the details that it had, and isn't old once its words are back" {
  play(() => {
    crew = owls()
    crew.add("Search")
    bo = crew.bo.open_tab(crew.path())
    crew.round(1, [:size(2), :size(3)])
    crew.reword(1, "Search", details: "Also in attachments")
    first = "Played on an old wording: “Search” / It had no details."
    expect remarks(bo) == [first]

    crew.round(1, [:size(4)])
    crew.reword(1, "Search", details: "Only in titles")
    second = "Played on an old wording: “Search” / Its details were: “Also in attachments”"
    expect remarks(bo) == [second, first]

    crew.reword(1, "Search ")
    expect remarks(bo) == [second, ""]
    expect bo.texts(css(".entry .range")) == ["Cards: 3 to 5"]
  })
}

// Each way of typing something, and how it reads.
const titles: List<(Text, Text)> = [
  ("Search", "Search"),
  (" Search\u{a0}", "Search"),
  ("Find", "Find"),
]

const texts: List<(Text, Text)> = [
  ("", ""),
  ("\u{a0}\n\u{200b}", ""),
  ("In files", "In files"),
  ("In\u{a0}files \n", "In files"),
  ("In titles", "In titles"),
]

// The same words wouldn't be saved, so this goes by way of others.
fn retype(crew: Crew, title: Str, text: Str) {
  crew.reword(1, "Something else")
  crew.reword(1, title, details: text)
}

test "for any two wordings, a round is old just when they read differently, and shows how" {
  set_time_limit(2m)
  play(() => {
    crew = owls()
    crew.add("Search")
    wordings = titles.flat_map(title => texts.map(text => (title, text)))
    for (title, text) in wordings {
      retype(crew, title.0, text.0)
      crew.round(1, [:size(2)])
    }

    bo = crew.bo.open_tab(crew.path())
    for (title, text) in wordings {
      retype(crew, title.0, text.0)
      for i, remark in remarks(bo).reversed() {
        ((_, old_title), (_, old_text)) = wordings[i]
        expect remark.is_empty() == (old_title == title.1 and old_text == text.1)
        expect remark.is_empty() or remark.contains(old_title)
        expect remark.contains("no details") == (old_text != text.1 and old_text.is_empty())
        expect remark.contains("Its details") == (old_text != text.1 and not old_text.is_empty())
        expect not remark.contains("Its details") or remark.contains(old_text)
      }

      expect bo.count(css(".earlier-round")) == wordings.size
    }
  })
}
