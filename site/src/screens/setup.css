.setup { display: grid; grid-template-columns: minmax(0, 1fr); gap: 1.5rem 2rem; align-items: start }
.panels { display: grid; gap: 1rem }
header { display: flex; align-items: center; justify-content: space-between }
h2 { margin: 0 }
ul { display: grid; gap: 0.5rem; margin: 0; padding-inline-start: 1.1rem }

.panels > :global(section) {
  display: grid;
  gap: 0.75rem;
  padding: 1rem 1.1rem;
  border: 1px solid var(--border);
  border-radius: 14px;
  background: var(--card);
  overflow-wrap: anywhere;
}
.panels :global(:is(h2, p)) { margin: 0 }

@media (min-width: 62rem) {
  .setup { grid-template-columns: 25rem minmax(0, 1fr) }
}
