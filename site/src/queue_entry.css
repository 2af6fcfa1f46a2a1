.entry { display: flex; flex: 1; align-items: center; gap: .7rem; min-width: 0; padding: .45rem .5rem; border-radius: 8px; color: inherit; text-decoration: none }
.entry:hover { background: var(--muted) }
.entry[aria-current] { background: var(--tint) }
.entry-title { display: block; font-weight: 500; line-height: 1.3; overflow-wrap: anywhere }
.range, .carried { display: block }
.entry .badge { flex: none }

.fits { border-color: var(--fits); color: #fff; background: var(--fits) }
.unsized { border-style: dashed; color: var(--muted-foreground); background: none }

/* This sits in the gap that queue_panel.css leaves above its row. */
.cut-line { position: absolute; inset: -1.7rem 0 auto; display: flex; align-items: center; gap: .6rem; color: var(--destructive); font-size: .78rem; font-weight: 600 }
.cut-line::before, .cut-line::after { content: ""; flex: 1; border-top: 2px dashed; opacity: .5 }
