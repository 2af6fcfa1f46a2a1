// The card table, with each person's card on it.
import ../../src/room { Seat }

// `children` goes under the cards.
pub view FaceDownCards(seats: List<Seat>, children: view()) {
  <div class="felt">
    <ul class="seats">
      for seat in seats {
        <li class="seat">
          <div
            class="playing-card"
            class.back={seat.has_played}
            class.gap={not seat.has_played}
          ></div>
          <span class="name">{seat.name}</span>
          <small>
            if seat.has_played { "Played" } else { "Thinking" }
          </small>
        </li>
      }
    </ul>
    <div class="row caption">
      <p role="status">
        "{seats.count(seat => seat.has_played)} of {seats.size.with_noun("card", "cards")} played"
      </p>
      children()
    </div>
  </div>
}
