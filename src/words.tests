const menu = Wording { title: "Café menu", details: "Show:\n  a price" }

type Place = title_start | title_gap | title_end | details_start | line_end | details_end

table Padding | text: Str {
  space       | " "
  tab         | "\t"
  no_break    | "\u{a0}"
  wide        | "\u{3000}"
  no_width    | "\u{200b}"
  joiner      | "\u{2060}"
  order_mark  | "\u{feff}"
}

test "no amount of unseen padding makes new words" (added: List<(Place, Padding)>) {
  pads = Place.all.map(place => {
    Text(added.filter(it => it.0 == place).map(it => it.1.text).join("").first_bytes(40))
  })

  padded = Wording {
    title: "{pads[0]}Café {pads[1]}menu{pads[2]}",
    details: "{pads[3]}Show:{pads[4]}\n  a price{pads[5]}",
  }

  expect read_the_same(padded, menu) and read_the_same(menu, padded)
}

test "the same words read the same, however they were typed" {
  for title in ["Cafe\u{301} menu", "Café\nmenu", "Ca\u{200b}fé menu"] {
    expect read_the_same(Wording { ..menu, title }, menu)
  }

  for details in ["Show:\r\n  a price\n\n", "Show:\n  a\u{a0}price"] {
    expect read_the_same(Wording { ..menu, details }, menu)
  }
}

test "any change that shows makes new words" {
  for title in ["Cafe menu", "café menu", "Cafémenu", "Café menu."] {
    expect not read_the_same(Wording { ..menu, title }, menu)
  }

  for details in ["", "Show: a price", "Show:\na price", "Show:\n\n  a price", "Show:\n  a prize"] {
    expect not read_the_same(Wording { ..menu, details }, menu)
  }
}
