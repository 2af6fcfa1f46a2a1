// A screen that's shared with the team mustn't give away its owner's card.
import calls { Seen }
import test_tabs { css }
import server/scenarios { wait }
import ../share/cards { deck }
import ./crew { owls, raised }
import ./main { play }
import ./queue

with scenarios, test_tabs

const switch = "Hide my card while I share this screen"

test "a shared screen doesn't show its owner's card, and a watcher has no cards" {
  play(() => {
    crew = owls()
    crew.add("Search")
    crew.ann.send(crew.watching("Cy", true))
    ann = crew.ann.open_tab(crew.path())
    ann.click("Hide my card while I share this screen")
    crew.ann.open_tab(crew.path()).click("Play 8")
    wait(2s)
    expect raised(ann).is_empty() and crew.task(1).my_card == :size(4)
    expect ann.is_visible("1 of 2 cards played")
    expect not crew.cy.open_tab(crew.path()).is_visible("Play 8")
  })
}

test "a shared screen still hides the card after a reload" {
  play(() => {
    crew = owls()
    crew.add("Search")
    crew.play(1, [:size(4)])
    ann = crew.ann.open_tab(crew.path())
    ann.click(switch)
    ann.reload()
    expect raised(ann).is_empty()
    ann.click(switch)
    expect raised(ann) == ["8"]
  })
}

type Event = nothing | reload | sprints_and_back | next_task | rewording

test "whatever happens, a shared screen has no card to point at, and is the same for any card" {
  set_time_limit(2m)
  play(() => {
    crew = owls()
    crew.add("Search\nExport\nLogin")
    ann = crew.ann.open_tab(crew.path())
    ann.click(switch)

    var number = 1
    for i, event in [each(Event.all), each(Event.all)] {
      match event {
        :nothing => {}
        :reload => ann.reload()
        :sprints_and_back => {
          ann.click("Sprints")
          ann.back()
        }
        :next_task => {
          number += 1
          crew.ann.send(Server.queue.put_on_table(crew.team_id, number))
        }
        :rewording => crew.reword(number, "Wording {i}")
      }
    }

    screens = deck.map(card => {
      crew.ann.send(crew.playing(number, card))
      wait(2s)
      ann.screen()
    })

    expect Set.of(screens).size == 1 and ann.is_visible("1 of 3 cards played")
    expect deck.all(card => not ann.is_visible("Play {card.label(:fibonacci)}"))
  })
}

test "the switch can be set before a card that was played ahead comes on the screen" {
  play(() => {
    crew = owls()
    crew.add("Search\nExport")
    crew.round(1, [:size(1)])
    crew.play(2, [:size(4)])
    ann = crew.ann.open_tab(crew.path())
    for step in [switch, "Next task"] { ann.click(step) }
    expect ann.texts(css("h1")) == ["Export"] and not ann.is_visible("Play 8")
  })
}

test "a watcher's shared screen hides the card that they kept" {
  play(() => {
    crew = owls()
    crew.add("Search")
    crew.ann.send(crew.watching("Ann", true))
    ann = crew.ann.open_tab(crew.path())
    ann.click(switch)
    screens = deck.map(card => {
      crew.ann.send(crew.watching("Ann", false))
      crew.play(1, [card])
      crew.ann.send(crew.watching("Ann", true))
      wait(2s)
      ann.screen()
    })

    expect Set.of(screens).size == 1 and not ann.is_visible("Take it back")
    expect ann.is_visible("Your card is face down, and isn't shown here.")
  })
}
