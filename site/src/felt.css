.felt { display: grid; gap: 1.25rem; align-content: center; min-height: 15rem; padding: 1.5rem; border-radius: 1.5rem; color: #fff; background: radial-gradient(ellipse at 50% 25%, #3d3a94, #1f1d55); box-shadow: inset 0 0 0 6px #ffffff12 }
.caption { justify-content: center; --gap: 1rem; color: #dcdaff }
.caption :global(button) { border: 0; color: #2a1d00; background: #fcc849; font-weight: 600 }

ul, ol { margin: 0; padding: 0; list-style: none }
li { margin: 0 }

.seats { display: flex; flex-wrap: wrap; justify-content: center; gap: 1rem .5rem }
.seat { display: grid; justify-items: center; width: 6rem }
.seat small { color: #bfbcf0 }
.name { max-width: 100%; margin-top: .4rem; overflow: hidden; font-size: .85rem; font-weight: 500; text-overflow: ellipsis; white-space: nowrap }

.playing-card { display: grid; place-items: center; width: min(3.9rem, 100%); aspect-ratio: 5 / 7; border-radius: 9px }
.gap { border: 2px dashed #ffffff55 }
.back { border: 3px solid #fff; background: repeating-conic-gradient(from 45deg, #ee6a5b 0 25%, #d94f48 0 50%) center / 12px 12px; box-shadow: 0 4px 10px #0006 }

@media (prefers-reduced-motion: no-preference) {
  .back { animation: lay-down .25s ease-out }
}

@keyframes lay-down { from { opacity: 0; transform: translateY(1rem) rotate(-8deg) } }

@media (max-width: 40rem) {
  .felt { padding: 1.25rem .6rem }
  .seat { width: 4.6rem }
  .playing-card { width: min(2.9rem, 100%) }
}
