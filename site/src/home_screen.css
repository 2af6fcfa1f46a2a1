.team-tiles { display: grid; grid-template-columns: repeat(auto-fill, minmax(15rem, 1fr)); gap: 1rem }
.team-tile { display: grid; gap: .4rem; place-content: start; justify-items: start; color: inherit; text-decoration: none; overflow-wrap: anywhere }
.team-tile > * { margin: 0 }
.team-tile:hover { border-color: var(--primary) }

.scale-choice { display: flex; flex-wrap: wrap; align-items: center; gap: .6rem; width: 100%; padding: .6rem .8rem; border: 1px solid var(--border); border-radius: var(--radius); cursor: pointer }
.scale-choice:has(:checked) { border-color: var(--primary); background: var(--tint) }
.sizes { display: flex; gap: .25rem; margin-inline-start: auto }
