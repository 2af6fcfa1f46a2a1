.felt { display: grid; gap: 1.25rem; align-content: center; min-height: 15rem; padding: 1.5rem; border-radius: 1.5rem; color: #fff; background: var(--felt); box-shadow: inset 0 0 0 6px #ffffff12 }
.caption { justify-content: center; --gap: 1rem; color: #dcdaff }
.caption :global(button) { border: 0; color: #2a1d00; background: var(--gold); font-weight: 600 }

ul, ol { margin: 0; padding: 0; list-style: none }
li { margin: 0 }

.seats { display: flex; flex-wrap: wrap; justify-content: center; gap: 1rem .5rem }
.seat { display: grid; align-content: start; justify-items: center; width: 6rem }
.seat small { color: #bfbcf0 }
.name { max-width: 100%; margin-top: .4rem; font-size: .85rem; font-weight: 500; line-height: 1.15; text-align: center; overflow-wrap: anywhere }

.playing-card { display: grid; place-items: center; width: min(3.9rem, 100%); aspect-ratio: 5 / 7; border-radius: 9px }
.gap { border: 2px dashed #ffffff55 }
.back { border: 3px solid #fff; background: repeating-conic-gradient(from 45deg, #ee6a5b 0 25%, #d94f48 0 50%) center / 12px 12px; box-shadow: 0 4px 10px #0006 }
.face { color: #1f1d55; background: #fff; box-shadow: 0 4px 10px #0006; font-size: 1.4rem; font-weight: 700 }
abbr { text-decoration: none }

.piles { display: flex; justify-content: center; align-items: start; gap: .3rem }
.pile { display: grid; flex: 3 1 0; grid-template-columns: minmax(0, 1fr); justify-items: center; min-width: 0; max-width: 7.5rem }
.pile:has(.gap) { flex-grow: 2 }
.pile .gap { border-color: #ffffff2b; color: #ffffff73 }
.chosen .face { color: #06371f; background: #7be3ad }
.outlier .face { color: #2a1d00; background: var(--gold) }

@media (prefers-reduced-motion: no-preference) {
  .face { animation: turn-over .4s ease-out }
  .back { animation: lay-down .25s ease-out }
}

@keyframes turn-over { from { transform: rotateY(90deg) } }
@keyframes lay-down { from { opacity: 0; transform: translateY(1rem) rotate(-8deg) } }

@media (max-width: 40rem) {
  .felt { min-height: 10rem; padding: 1.25rem .6rem }
  .seat { width: 3.7rem }
  .seat small { font-size: .7rem }
  .pile:has(.gap) { flex-grow: 1; font-size: .6rem }
  .face { font-size: 1rem }
  .name { font-size: .72rem }
  .playing-card { width: min(2.9rem, 100%) }
}
