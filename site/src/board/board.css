.board { display: grid; grid-template-columns: minmax(0, 1fr); gap: 1.75rem 1.5rem; align-items: start }
.board :global(section) { display: grid; gap: 0.75rem; align-content: start }
.board :global(section > header) { display: flex; gap: 0.5rem; align-items: center; justify-content: space-between; min-height: 2.5rem; margin: 0 }
.board :global(section > header button) { min-height: 2.5rem }
.side { display: grid; gap: 1.75rem }
.board :global(h2) { margin: 0 }

.board :global(section) { scroll-margin-top: 4.5rem }

/* With room for only one column, the yard comes first, and buttons jump past it. */
.board :global(#yard) { order: -1 }
.jumps { display: grid; grid-template-columns: 1fr 1fr; gap: 0.5rem }
.jumps button { min-height: 2.5rem }

@media (min-width: 52rem) {
  .jumps { display: none }
  .board { grid-template-columns: minmax(0, 1.7fr) minmax(0, 1fr); grid-template-rows: auto 1fr }
  .board :global(#yard) { grid-row: span 2 }
}

@media (min-width: 75rem) {
  .board { grid-template-columns: minmax(0, 1fr) minmax(0, 1.7fr) minmax(0, 1fr); grid-template-rows: none }
  .board :global(#yard) { order: 0; grid-row: auto }
}
