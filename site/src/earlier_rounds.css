section { margin-top: .5rem }
.earlier-round { display: grid; gap: .5rem; padding-inline-start: 1rem; border-inline-start: 3px solid var(--border); outline: none; overflow-wrap: anywhere }
.earlier-round > * { margin: 0 }
.earlier-round .row { gap: .4rem 1.1rem }
.old-details { white-space: pre-wrap }
