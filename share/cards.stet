// The cards that people play, and what a round's cards decide.
import ./scale { Scale, Step, step_count }

pub type Card = size(Step) | unsure

pub const deck = List.filled_by(step_count, step => Card.size(step)) + [Card.unsure]

pub type Verdict = settled(Step) | split(low: Step, high: Step) | all_unsure

pub fn Card.step(self) -> Step? {
  if self is :size(step) { step } else { none }
}

pub fn Card.label(self, scale: Scale) -> Text {
  if self is :size(step) { scale.label(step) } else { "Unsure" }
}

// A task settles at the larger size when all its cards lie within one step, ignoring unsure ones.
pub fn verdict(cards: [Card]) -> Verdict {
  spec has_a_size = any card in cards { card is :size(_) }
  spec are_close = every one in cards {
    every other in cards {
      if one is :size(a) and other is :size(b) { a - b <= 1 }
    }
  }

  claim (result is :settled(_)) == (has_a_size and are_close)
  claim (result is :all_unsure) == not has_a_size

  // Someone played the size that's settled on, and nobody thought that the task was any larger.
  claim if result is :settled(size) {
    cards.has(:size(size)) and every card in cards {
      if card is :size(step) { size - 1 <= step <= size }
    }
  }

  // A split has someone at each end to explain it.
  claim if result is :split(lowest, highest) {
    cards.has(:size(lowest)) and cards.has(:size(highest)) and every card in cards {
      if card is :size(step) { lowest <= step <= highest }
    }
  }

  steps = cards.filter_map(card => card.step())
  low = steps.min() else return :all_unsure
  high = steps.max() else return :all_unsure
  if high - low <= 1 { :settled(high) } else { :split(low, high) }
}

// Whether those who played this card are asked to explain it.
pub fn Verdict.asks_about(self, card: Card) -> Bool {
  self is :split(low, high) and (card == :size(low) or card == :size(high))
}

expect verdict([:size(2), :size(2)]) == :settled(2)
expect verdict([:size(3), :unsure, :size(2), :size(2)]) == :settled(3)
expect verdict([:unsure, :size(0)]) == :settled(0)
expect verdict([:size(3), :size(4), :size(2)]) == :split(2, 4)
expect verdict([:unsure, :unsure]) == :all_unsure
expect verdict([]) == :all_unsure
