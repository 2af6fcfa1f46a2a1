// The card table, with each person's card on it.
import ../../share/cards { Card, deck }
import ../../share/scale { Scale }
import ../../src/room { Revealed, Seat }

// `children` goes under the cards.
pub view FaceDownCards(seats: List<Seat>, children: view()) {
  <div class="felt">
    <ul class="seats">
      for seat in seats {
        <li class="seat">
          <div
            class="playing-card"
            class.back={seat.has_played}
            class.gap={not seat.has_played}
          ></div>
          <span class="name">{seat.name}</span>
          <small>
            if seat.has_played { "Played" } else { "Thinking" }
          </small>
        </li>
      }
    </ul>
    <div class="row caption">
      <p role="status">
        "{seats.count(seat => seat.has_played)} of {seats.size.with_noun("card", "cards")} played"
      </p>
      children()
    </div>
  </div>
}

// The cards are laid out along the scale, so that the gaps show how far apart they are.
pub view FaceUpCards(scale: Scale, revealed: Revealed) {
  <div class="felt">
    <ol class="piles">
      for i, card in deck key i { <Pile scale={scale} card={card} revealed={revealed}/> }
    </ol>
  </div>
}

view Pile(scale: Scale, card: Card, revealed: Revealed) {
  live votes = revealed.votes.filter(vote => vote.card == card)
  live is_empty = @votes.is_empty()

  <li
    class="pile"
    class.chosen={revealed.verdict is :settled(step) and card == :size(step)}
    class.outlier={revealed.verdict.asks_about(card)}
    aria-hidden={@is_empty}
  >
    <div class="playing-card" class.face={not @is_empty} class.gap={@is_empty}>
      if card is :unsure { <abbr title="Unsure">"?"</abbr> } else { {card.label(scale)} }
    </div>
    for vote in @votes { <span class="name">{vote.name}</span> }
  </li>
}
