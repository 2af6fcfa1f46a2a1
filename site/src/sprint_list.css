/* The first column sorts as a number, but reads as a name. */
.sprint-list :global(:is(th, td):first-child) { text-align: start }
.sprint-list :global(th:first-child button) { flex-direction: row }
