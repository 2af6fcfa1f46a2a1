.one-end { display: grid; gap: .75rem; align-content: start; align-self: stretch; padding: .9rem 1rem; border-radius: var(--radius); background: color-mix(in oklab, var(--gold) 13%, var(--card)) }
h3, p { margin: 0 }
.voice { display: grid; gap: .4rem; outline: none; overflow-wrap: anywhere }
.voice p { white-space: pre-wrap }
form { gap: .5rem }
form button { justify-self: start; align-self: start }
