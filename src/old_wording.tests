// What an earlier round says of the words that it was played on.
import calls { Edit, Seen }
import test_tabs { BrowserTab, css }
import server/scenarios { wait }
import ./crew { Crew, owls }
import ./main { play }
import ./wording { Wording }

with scenarios, test_tabs

fn reword(crew: Crew, title: Str, details: Str) {
  edited = Edit.of(crew.task(1).wording, Wording { title, details })
  _ = crew.ann.send(Server.wording.change(crew.team_id, 1, edited))
}

// What each earlier round says, latest first, once the tab has caught up.
fn remarks(tab: BrowserTab) -> List<Text> {
  wait(2s)
  List.filled_by(tab.count(css(".earlier-round")), i => {
    tab.texts(css(".earlier-round:nth-of-type({i + 1}) p")).join(" / ")
  })
}

test "an earlier round shows the details that it had, and isn't old once its words are back" {
  play(() => {
    crew = owls()
    crew.add("Search")
    bo = crew.bo.open_tab(crew.path())
    crew.round(1, [:size(2), :size(3)])
    reword(crew, "Search", "Also in attachments")
    first = "Played on an old wording: “Search” / It had no details."
    expect remarks(bo) == [first]

    crew.round(1, [:size(4)])
    reword(crew, "Search", "Only in titles")
    second = "Played on an old wording: “Search” / Its details were: “Also in attachments”"
    expect remarks(bo) == [second, first]

    reword(crew, "Search ", "")
    expect remarks(bo) == [second, ""]
    expect bo.texts(css(".entry .range")) == ["Cards: 3 to 5"]
  })
}
