// Whether two texts read the same, so that nobody who saw both on a page could tell them apart.
import unicode
import ./rows { Wording }

pub fn read_the_same(one: Wording, other: Wording) -> Bool { difference(one, other) is :same }

// `details` and `had_no_details` say nothing of the title, which may differ too.
pub type Difference = same | only_title | details | had_no_details

// How a task's earlier words read beside the ones that it has today.
pub fn difference(earlier: Wording, today: Wording) -> Difference {
  claim (result is :same) == (earlier == today or as_read(earlier) == as_read(today))

  if earlier == today { return :same }  // This is usual, and far quicker to tell.
  (was, now) = (as_read(earlier), as_read(today))
  if was == now { return :same }
  if was.details == now.details { return :only_title }
  if was.details.is_empty() { :had_no_details } else { :details }
}

// A wording without the differences that a page doesn't show.
data AsRead { title: Text, details: Text }

fn as_read(wording: Wording) -> AsRead {
  AsRead { title: as_one_line(wording.title), details: as_lines(wording.details) }
}

// A page runs together the spaces in a task's title or a team's name.
pub fn as_one_line(text: Str) -> Text {
  drawn = as_drawn(text)
  unicode.words(drawn).join(" ")
}

// A page keeps the lines of a task's details, and their indents.
fn as_lines(text: Str) -> Text {
  drawn = as_drawn(text)
  lines = unicode.trim(drawn).lines()
  lines.map(line => unicode.split_suffix_where(line, c => c.is_space()).0).join("\n")
}

// Pasted text can have spaces of no width, no-break spaces, and accents apart from their letters.
fn as_drawn(text: Str) -> Text {
  visible = text.replace("\u{200b}", "").replace("\u{2060}", "").replace("\u{feff}", "")
  unicode.nfc(visible.replace("\u{a0}", " "))
}
