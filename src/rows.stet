// The rows that the server saves. A form shows the message that follows each `where`.
import ../share/cards { Card, Verdict }
import ../share/scale { Scale, Step }

pub type UserName = Text
  where not it.is_blank() and it.char_count() <= 100, "Enter a name of up to 100 characters."

// ## Teams

pub type TeamName = Text
  where not it.is_blank() and it.char_count() <= 60, "Enter a name of up to 60 characters."

// How many points the team expects to finish in two weeks.
pub type Capacity = Int where 0 <= it <= 9_999, "Enter a whole number from 0 to 9,999."

pub const max_queue_size = 200

pub data Team {
  name: TeamName,
  scale: Scale,
  capacity: Capacity,
  invitation_code: Text,
  queue: List<Int> = [],  // The tasks' numbers, with the most important first.
  on_table: Int? = none,  // The task that everyone's screen follows.
  tasks_added: Size = 0,  // Tasks are numbered by this, so a number is never used twice.
}

// Someone who is watching plays no more cards, and isn't waited for.
pub data Member { is_facilitator: Bool, is_watching: Bool = false }

// ## Tasks

pub type Title = Text
  where not it.is_blank() and it.char_count() <= 140, "Enter a title of up to 140 characters."

pub type Details = Text where it.char_count() <= 2_000, "Keep the details to 2,000 characters."

pub data Wording { title: Title, details: Details = "" }

// A task is sent with all its earlier rounds, so this limits what one request can cost.
pub const max_rounds = 100

// `round` goes up at each revote, and whenever the wording changes. `was_reworded` is set by a
// rewording that cost someone their card, face down or revealed. It stays set through later
// rewordings, even ones that cost nobody a card, until a revote clears it.
pub data Task { wording: Wording, round: Size = 1, was_reworded: Bool = false }

// ## Rounds

pub data Vote { player_id: Text, card: Card }

// A round whose cards are face up, with the wording that they were played on.
pub data Reveal { wording: Wording, votes: List<Vote> }

pub fn Reveal.verdict(self) -> Verdict {
  spec sizes_are_close = every one in @votes {
    every other in @votes {
      if one.card is :size(a) and other.card is :size(b) { a - b <= 1 }
    }
  }

  // Everyone's card is counted, and no other.
  claim match result {
    :settled(size) => sizes_are_close and @has_size(size) and @is_within(0, size)
    :split(low, high) => {
      not sizes_are_close and @has_size(low) and @has_size(high) and @is_within(low, high)
    }
    :all_unsure => every vote in @votes { vote.card is :unsure }
  }

  cards.verdict(@votes.map(vote => vote.card))
}

// Whether this person is asked to explain their card.
pub fn Reveal.asks(self, player_id: Str) -> Bool {
  claim result
    == (@verdict() is :split(lowest, highest) and any vote in @votes {
      vote.player_id == player_id and (vote.card == :size(lowest) or vote.card == :size(highest))
    })

  outcome = @verdict()
  @votes.any(vote => vote.player_id == player_id and outcome.asks_about(vote.card))
}

pub spec fn Reveal.has_size(self, size: Step) -> Bool {
  any vote in @votes { vote.card == :size(size) }
}

pub spec fn Reveal.is_within(self, low: Step, high: Step) -> Bool {
  every vote in @votes {
    if vote.card is :size(step) { low <= step <= high }
  }
}

pub type Reason = Text
  where not it.is_blank() and it.char_count() <= 500, "Give your reason in up to 500 characters."

pub type Explanation = written(Reason) | spoken | excused

// ## Sprints

// The tasks that fitted, and the capacity that the team had at the time. Once it's finished, it
// only holds those that were done.
pub data Sprint {
  planned_at: Moment,
  capacity: Capacity,
  tasks: List<Int>,
  done: List<Int> = [],    // Those of its tasks that are marked done.
  extras: List<Int> = [],  // Those that were pulled in later, and weren't part of the plan.
}

pub const max_sprint_size = 200

// The sprint as it is once these tasks have gone back to the queue.
pub fn Sprint.without(self, leaving: [Int]) -> Sprint {
  Sprint {
    ..self,
    tasks: @tasks.filter(task => not leaving.has(task)),
    extras: @extras.filter(task => not leaving.has(task)),
  }
}

// One of a sprint's tasks, as it stood at some moment.
pub data Standing { number: Int, title: Title, size: Step, is_done: Bool, is_extra: Bool }

// All that a sprint had when it was finished. The tasks that weren't done were carried over.
pub data Record { finished_at: Moment, tasks: List<Standing> }

pub fn Record.done(self) -> List<Int> {
  @tasks.filter(task => task.is_done).map(task => task.number)
}
