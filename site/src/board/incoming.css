.incoming { --bib-size: 1rem; --time-size: 1.15rem; grid-template-columns: auto minmax(0, 1fr) }
.due :global(.big-time) { color: var(--foreground) }
.overdue strong { color: var(--flag) }
.incoming.overdue { border-color: var(--flag) }
.left { margin-inline-start: auto; padding-inline: 0.4rem; color: var(--muted-foreground); font-size: 0.875rem }
.pace { margin: 0; color: var(--muted-foreground); font-size: 0.875rem }
.paste { min-height: 2.5rem; margin: 0 }
.paste + .cards { margin: 0 }
