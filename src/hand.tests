// The hand of cards, and what the presses on one screen come to, however slow its connection is.
import calls { Seen }
import random
import test_server { NetworkMode, every_time }
import test_tabs { BrowserTab, css }
import server/scenarios { wait }
import ./crew { Crew, owls, raised }
import ./main { play }
import ./room
import ./queue

with scenarios, test_tabs

fn says_unsaved(tab: BrowserTab) -> Bool { tab.has_text(css("article"), "isn't saved") }

// The card that the server has for Bo, as a list of one or none.
fn saved(crew: Crew) -> List<Text> {
  card = crew.bo.send(Server.room.task(crew.team_id, 1))?.my_card else return []
  [card.label(:fibonacci)]
}

// A mode may only meet one request, so this sets it again and again.
fn pass_time(tab: BrowserTab, mode: NetworkMode, seconds: Int) {
  for _ in 0..seconds * 2 {
    tab.set_network(mode, optional: true)
    wait(500ms)
  }
}

fn press(tab: BrowserTab, mode: NetworkMode, label: Str) {
  tab.set_network(mode, optional: true)
  tab.click("Play {label}")
  pass_time(tab, mode, 1)
}

fn reconnect(tab: BrowserTab) {
  tab.set_network(:ok)
  wait(15s)
}

// Ann and Cy have played 3. Returns Bo's tab, which is offline, and has pressed 13, 3 and 13.
fn changing_offline(crew: Crew) -> BrowserTab {
  crew.add("Search")
  crew.play(1, [:size(2)])
  crew.cy.send(crew.playing(1, :size(2)))
  bo = crew.bo.open_tab(crew.path())
  for label in ["13", "3", "13"] { press(bo, :offline, label) }
  bo
}

test "a member plays, changes and takes back a card that nobody else sees" {
  play(() => {
    crew = owls()
    crew.add("Search")
    (ann, bo) = (crew.ann.open_tab(crew.path()), crew.bo.open_tab(crew.path()))
    bo.click("Play 3")
    bo.click("Play 13")
    wait(2s)
    expect raised(bo) == ["13"]
    expect raised(ann).is_empty()
    expect ann.texts(css(".seat small")) == ["Thinking", "Played", "Thinking"]
    expect ann.is_visible("1 of 3 cards played") and not ann.has_text(css(".felt"), "13")

    bo.click("Play 13")
    wait(2s)
    expect ann.is_visible("0 of 3 cards played")
  })
}

test "a T-shirt size says how many points it takes up" {
  play(() => {
    crew = owls(:shirts)
    crew.add("Search")
    ann = crew.ann.open_tab(crew.path())
    ann.click("Play L")
    expect ann.texts(css(".hand [aria-pressed=true] small")) == ["8 points"]
    crew.round(1, [])
    wait(2s)
    expect ann.is_visible("Settled at L") and ann.is_visible("8 of 20 points")
  })
}

test "the last card that was pressed offline counts, however long the outage lasts" {
  play(() => {
    crew = owls()
    bo = changing_offline(crew)
    wait(each(0s, 2m))
    expect raised(bo) == ["13"] and says_unsaved(bo)

    reconnect(bo)
    expect raised(bo) == ["13"] and not says_unsaved(bo) and bo.count(css("[role=alert]")) == 0
    crew.round(1, [])
    expect crew.task(1).revealed?.verdict == :split(2, 5)
  })
}

test "presses that arrive after the reveal are refused, with a message" {
  play(() => {
    crew = owls()
    bo = changing_offline(crew)
    wait(each(0s, 2m))
    crew.round(1, [])
    reconnect(bo)
    expect crew.sizes() == [2] and crew.task(1).revealed?.votes.size == 2
    expect bo.has_text(css("body"), "The cards have already been revealed.")
    expect bo.is_visible("Settled at 3") and not says_unsaved(bo)
  })
}

test "a press that arrives in a later round is refused, with a message" {
  play(() => {
    crew = owls()
    crew.add("Search")
    bo = crew.bo.open_tab(crew.path())
    press(bo, :offline, "13")
    wait(1m)
    crew.round(1, [:size(2)])
    crew.revote(1)
    reconnect(bo)
    refusal = "The task has changed, so that didn't count. Please look at it again."
    expect bo.has_text(css("body"), refusal)
    expect crew.played(1).is_empty() and raised(bo).is_empty()
  })
}

test "a card that's taken back offline stays on the table until that's saved" {
  play(() => {
    crew = owls()
    crew.add("Search")
    (ann, bo) = (crew.ann.open_tab(crew.path()), crew.bo.open_tab(crew.path()))
    press(bo, :ok, "5")
    expect saved(crew) == ["5"]
    press(bo, :offline, "5")
    expect raised(bo).is_empty()
    expect bo.is_visible("You took your card back, but that isn't saved yet.")
    expect ann.texts(css(".seat small")) == ["Thinking", "Played", "Thinking"]

    reconnect(bo)
    expect saved(crew).is_empty() and raised(bo).is_empty() and not says_unsaved(bo)
    expect ann.is_visible("0 of 3 cards played")
  })
}

test "going back to a card ends the same way on a slow connection as on a quick one" {
  set_time_limit(2m)
  play(() => {
    crew = owls()
    crew.add("Search")
    bo = crew.bo.open_tab(crew.path())
    mode: NetworkMode = each(:ok, :late_request(3s), :late_reply(3s))
    (has_five, labels, left): (Bool, List<Text>, List<Text>) = each(
      (false, ["5", "8", "5"], ["5"]),
      (false, ["5", "5"], []),
      (true, ["8", "5"], ["5"]),
      (true, ["5", "5"], ["5"]),
    )

    if has_five { press(bo, :ok, "5") }
    for label in labels { press(bo, mode, label) }
    pass_time(bo, mode, 12)
    expect saved(crew) == left and raised(bo) == left and not says_unsaved(bo)
  })
}

test "a pick outlasts a long run of lost requests or replies" {
  play(() => {
    crew = owls()
    crew.add("Search")
    bo = crew.bo.open_tab(crew.path())
    bo.set_network(each(:lost_request(every_time), :lost_reply(every_time)))
    for label in ["5", "8"] { bo.click("Play {label}") }
    wait(2m)
    expect raised(bo) == ["8"] and says_unsaved(bo)
    reconnect(bo)
    expect saved(crew) == ["8"] and raised(bo) == ["8"] and not says_unsaved(bo)
  })
}

test "an unsaved pick stays with its task, and a facilitator can't reveal ahead of their own" {
  play(() => {
    crew = owls()
    crew.add("Search\nExport")
    crew.play(1, [:size(2), :size(2), :size(2)])
    ann = crew.ann.open_tab(crew.path())
    press(ann, :offline, "13")
    wait(40s)
    expect ann.is_disabled("Reveal the cards")

    crew.ann.send(Server.queue.put_on_table(crew.team_id, 2))
    reconnect(ann)
    expect ann.texts(css("h1")) == ["Export"] and raised(ann).is_empty()
    expect crew.task(1).my_card == :size(5) and crew.played(2).is_empty()
  })
}

type Input = mouse | finger | keyboard

test "a double click, a double tap or a quick second Enter is one press" {
  set_time_limit(2m)
  play(() => {
    crew = owls()
    crew.add("Search")
    bo = crew.bo.open_tab(crew.path())
    mode: NetworkMode = each(:ok, :late_request(3s))
    input = each(Input.all)
    after_each: List<List<Text>> = [["5"], []]
    for left in after_each {
      bo.set_network(mode)
      match input {
        :mouse => bo.double_click("Play 5")
        :finger => for _ in 0..2 { bo.tap("Play 5") }
        :keyboard => for _ in 0..2 { bo.press_in("Play 5", "enter") }
      }

      wait(5s)
      expect saved(crew) == left and raised(bo) == left
    }
  })
}

table Connection | mode: NetworkMode {
  quick          | :ok
  offline        | :offline
  slow_there     | :late_request(3s)
  slow_back      | :late_reply(3s)
  lost_there     | :lost_request(1)
  lost_back      | :lost_reply(1)
  repeating      | :repeat(4s)
}

// Few cards are drawn, so that most runs go back to one.
test "whatever the connection does, the hand shows the latest pick, and that's what is saved" (
  seed: u32,
) {
  set_time_limit(5m)
  play(() => {
    crew = owls()
    crew.add("Search")
    bo = crew.bo.open_tab(crew.path())
    var rng = random.new(seed), picked = List<Text>()
    for _ in 0..8 {
      mode = Connection.all[rng.below(Connection.all.size)].mode
      label: Text = ["5", "8", "Unsure"][rng.below(3)]
      bo.set_network(mode, optional: true)
      if rng.below(4) == 0 { bo.double_click("Play {label}") } else { bo.click("Play {label}") }
      picked = if picked == [label] { [] } else { [label] }
      expect raised(bo) == picked

      wait([1s, 1s, 1s, 2s, 5s, 35s][rng.below(6)])
      expect raised(bo) == picked and (says_unsaved(bo) or saved(crew) == picked)
    }

    reconnect(bo)
    expect saved(crew) == picked and raised(bo) == picked and not says_unsaved(bo)
  })
}
