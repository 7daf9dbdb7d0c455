section { display: grid; gap: 0.75rem; padding-top: 0.5rem }
h2 { margin: 0 }
ol.cards { grid-template-columns: repeat(auto-fill, minmax(min(19rem, 100%), 1fr)) }
.cleared { gap: 0.1rem }
strong { color: var(--foreground) }
