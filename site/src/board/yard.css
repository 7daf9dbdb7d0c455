.teams { display: grid; gap: 0.75rem; margin: 0; padding: 0; list-style: none; outline: none }

.team {
  display: grid;
  grid-template-columns: auto minmax(0, 1fr) auto;
  gap: 0.7rem 0.9rem;
  align-items: center;
  padding: 0.9rem 1rem;
  border: 1px solid var(--border);
  border-radius: 14px;
  background: var(--card);
}
.team.free { border-color: color-mix(in srgb, var(--go) 55%, transparent) }

h3 { margin: 0; font-size: 1.15rem; overflow-wrap: anywhere }
.team p { margin: 0; color: var(--muted-foreground); font-size: 0.875rem }

.release { text-align: end }
.release strong { font-size: 1.25rem }
.free .release strong { color: var(--go) }

.rest { grid-column: 1 / -1; display: grid; gap: 0.35rem }
.bar { display: flex; gap: 3px; height: 8px }
.stretch { flex-basis: 0; min-width: 8px; overflow: hidden; border-radius: 4px; --fill: var(--ice) }
.stretch + .stretch { --fill: var(--lantern) }
.free .stretch { --fill: var(--go) }
.stretch { background: color-mix(in srgb, var(--fill) 25%, transparent) }
.stretch > div { height: 100%; background: var(--fill); transition: width 0.6s }
.adjustment { color: var(--lantern) }

.buttons { grid-column: 1 / -1; display: flex; flex-wrap: wrap; gap: 0.25rem }
.buttons button { min-height: 2.5rem }
.free .out { background: var(--go); color: var(--background); font-weight: 600 }
