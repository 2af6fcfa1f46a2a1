.capacity { display: grid; gap: .4rem }
.used strong { font-size: 1.7rem; line-height: 1 }
.tally, .range-total { font-size: .85rem }
.tally:has(+ .range-total) { margin-bottom: 0 }

.meter { display: flex; height: .8rem; overflow: hidden; border-radius: .4rem; background: var(--border) }
.meter span { flex-basis: 0 }
.part { background: var(--fits); box-shadow: inset -2px 0 var(--card) }
