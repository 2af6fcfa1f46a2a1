header { display: grid; gap: .2rem; overflow-wrap: anywhere }
header > * { margin: 0 }
header .row { --gap: .25rem; min-height: 2rem }
.details { max-width: 46rem; margin-top: .25rem; color: var(--muted-foreground); white-space: pre-wrap }
