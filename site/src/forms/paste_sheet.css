textarea { min-height: 5rem; max-height: 8rem }
.alert { overflow-wrap: anywhere }
.preview { display: grid; gap: 0.6rem }
.preview > p { margin: 0 }

/* A long list scrolls by itself, so that the buttons stay in reach on a phone. */
.cards { gap: 0.4rem; max-height: max(10rem, 100dvh - 29rem); overflow: auto }
.effect { gap: 0.2rem; padding: 0.5rem 0.75rem }
.effect h3 { font-size: 1rem }
.effect p.change, .effect p.alert { color: var(--foreground) }
