.entries { display: grid; grid-template-columns: minmax(0, 1fr); gap: 0; margin: 0; padding: 0; list-style: none }
.entries > :global(li) { margin: 0; padding: 0; gap: 0; border: 0; border-radius: 0; background: var(--card); box-shadow: none }
.entries > :global(li:has(.cut-line)) { position: relative; margin-top: 2.1rem }

.new-tasks { display: grid; grid-template-columns: minmax(0, 1fr) auto; gap: .5rem; align-items: start }
.new-tasks textarea { min-height: 0; max-height: 14rem; resize: none }

/* A long queue scrolls by itself, so that the table and the capacity stay in view. */
@media screen and (min-width: 62.01rem) {
  .entries { max-height: max(16rem, 100dvh - 22rem - var(--velocity-room, 0rem) - var(--total-room, 0rem)); overflow-y: auto }
  aside:has(:global(.velocity)) { --velocity-room: 2.5rem }
  aside:has(:global(.range-total)) { --total-room: 1.7rem }
}
