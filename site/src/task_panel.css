article { --gap: 1.1rem; outline: none }
.away { padding: .5rem .9rem; border-radius: var(--radius); background: var(--tint) }
