.opener { min-height: 3rem; padding-inline: 1.1rem }

/* If the browser won't copy the sheet, one tap selects all of it. */
.sheet {
  max-height: max(8rem, 100dvh - 22rem);
  margin-block: 0.75rem;
  padding: 0.7rem 0.8rem;
  border: 1px solid var(--border);
  border-radius: 12px;
  background: var(--card);
  font-size: 0.9375rem;
  overflow: auto;
  overflow-wrap: anywhere;
  user-select: all;
}
.sheet div { padding-inline-start: 1.25rem; text-indent: -1.25rem }
.outcome { min-height: 1lh; margin: 0; font-weight: 600 }
