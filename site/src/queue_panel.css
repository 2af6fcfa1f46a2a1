.entries { display: grid; grid-template-columns: minmax(0, 1fr); gap: 0; margin: 0; padding: 0; list-style: none }
.entries > :global(li) { margin: 0; padding: 0; gap: 0; border: 0; border-radius: 0; background: var(--card); box-shadow: none }

.entry { display: flex; flex: 1; align-items: center; gap: .7rem; min-width: 0; padding: .45rem .5rem; border-radius: 8px; color: inherit; text-decoration: none }
.entry:hover { background: var(--muted) }
.entry[aria-current] { background: var(--tint) }
.entry-title { display: block; font-weight: 500; line-height: 1.3; overflow-wrap: anywhere }
.unsized { border-style: dashed; color: var(--muted-foreground); background: none }

.new-tasks { display: grid; grid-template-columns: minmax(0, 1fr) auto; gap: .5rem; align-items: start }
.new-tasks textarea { min-height: 0; max-height: 14rem; resize: none }
