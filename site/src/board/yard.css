.team { grid-template-columns: auto minmax(0, 1fr) auto }
.team.free { border-color: color-mix(in srgb, var(--go) 55%, transparent) }

.release { text-align: end }
.release strong { font-size: 1.25rem }
.free .release strong { color: var(--go) }

.rest { grid-column: 1 / -1; display: grid; gap: 0.35rem }
.bar { display: flex; gap: 3px; height: 8px }
.stretch { flex-basis: 0; min-width: 8px; overflow: hidden; border-radius: 4px; --fill: var(--ice) }
.stretch + .stretch { --fill: var(--lantern) }
.free .stretch { --fill: var(--go) }
.stretch { background: color-mix(in srgb, var(--fill) 25%, transparent) }
.stretch > div { height: 100%; background: var(--fill); transition: width 0.6s }
.adjustment { color: var(--lantern) }

.free .out { background: var(--go); color: var(--background); font-weight: 600 }
.buttons .ghost { padding-inline: 0.5rem }
.change { margin-inline-start: auto }
