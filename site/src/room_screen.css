.room { display: grid; grid-template-columns: minmax(0, 1fr) 24rem; gap: 1.5rem; align-items: start; width: 100%; max-width: 74rem; margin-inline: auto; padding: 1.5rem }
.bare-table { min-height: 20rem; align-content: center; border: 2px dashed var(--border); border-radius: 1.5rem }

@media (max-width: 62rem) {
  .room { grid-template-columns: minmax(0, 1fr); padding: 1rem }
}
