.opener { min-height: 3rem; padding-inline: 1.1rem }

/* If the browser won't copy the sheet, one tap selects all of it. */
.sheet {
  max-height: 50dvh;
  margin-block: 0.75rem;
  padding: 0.7rem 0.8rem;
  border: 1px solid var(--border);
  border-radius: 12px;
  background: var(--card);
  font-size: 0.9375rem;
  overflow: auto;
  overflow-wrap: anywhere;
  user-select: all;
}
.sheet div { padding-inline-start: 1.25rem; text-indent: -1.25rem }
