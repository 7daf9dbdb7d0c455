textarea { min-height: 5rem; max-height: 6rem }
.alert { overflow-wrap: anywhere }
.preview { display: grid; gap: 0.6rem }
.preview > p { margin: 0 }

/* A long preview scrolls between the title and the buttons, so those stay in reach on a phone. */
:global(form):has(.preview) { display: flex; flex-direction: column; max-height: calc(100dvh - 5.75rem) }
:global(.form-fields):has(.preview) { margin-inline: -0.25rem; padding-inline: 0.25rem; overflow: auto }

.cards { gap: 0.4rem }
.effect { gap: 0.3rem; padding: 0.5rem 0.75rem }
.effect h3 { font-size: 1rem }
.effect p.change, .effect p.alert { color: var(--foreground) }
.effect p.alert { padding: 0.4rem 0.6rem }
