.board { display: grid; grid-template-columns: minmax(0, 1fr); gap: 1.75rem 1.5rem; align-items: start }
.board :global(section) { display: grid; gap: 0.75rem; align-content: start }
.board :global(section > header) { display: flex; gap: 0.5rem; align-items: center; justify-content: space-between; min-height: 2.5rem; margin: 0 }
.board :global(section > header button) { min-height: 2.5rem }
.side { display: grid; gap: 1.75rem }
.board :global(h2) { margin: 0 }

/* The yard comes first where there's only room for one column. */
.board :global(#yard) { order: -1 }

@media (min-width: 70rem) {
  .board { grid-template-columns: minmax(0, 1fr) minmax(0, 1.6fr) minmax(0, 1fr) }
  .board :global(#yard) { order: 0 }
}
