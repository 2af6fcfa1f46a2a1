.hand { display: grid; grid-template-columns: repeat(8, minmax(0, 4.9rem)); justify-content: center; gap: .9rem .6rem; padding-top: .7rem }
.hint { text-align: center }

.hand button { display: grid; place-content: center; justify-items: center; height: auto; aspect-ratio: 5 / 7; padding: 0; border: 2px solid var(--border); border-radius: 11px; color: var(--primary-text); background: var(--card); box-shadow: 0 2px 6px #0000001a; font-size: 1.6rem; font-weight: 700; transition: translate .15s }
.hand button:hover { border-color: var(--primary); translate: 0 -.2rem }
.hand button[aria-pressed=true] { border-color: var(--primary); color: var(--primary-foreground); background: var(--primary); translate: 0 -.6rem }
.hand small { color: inherit; font-size: .7rem; font-weight: 400 }
.hand .unsure { font-size: .9rem }

@media (max-width: 40rem) {
  .hand { grid-template-columns: repeat(4, minmax(0, 4.9rem)) }
  .hand button { aspect-ratio: 1 }
}
