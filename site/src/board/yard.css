.gates { display: flex; gap: 0.4rem }
.summary { margin: 0; color: var(--muted-foreground) }
.summary strong { color: var(--foreground) }

.team { grid-template-columns: auto minmax(0, 1fr) auto }
.team.free { border-color: color-mix(in srgb, var(--go) 55%, transparent) }

.release { text-align: end }
.release strong { font-size: 1.25rem }
.free .release strong { color: var(--go) }

.unbroken { white-space: nowrap }

.rest { grid-column: 1 / -1; display: grid; gap: 0.35rem }
.bar { display: flex; gap: 3px; height: 8px }
.stretch { flex-basis: 0; min-width: 8px; overflow: hidden; border-radius: 4px; --fill: var(--ice) }
.stretch + .stretch { --fill: var(--lantern) }
.stretch.penalty { --fill: var(--flag) }
.free .stretch { --fill: var(--go) }
.stretch { background: color-mix(in srgb, var(--fill) 25%, transparent) }
.stretch > div { height: 100%; background: var(--fill); transition: width 0.6s }
.adjustment { color: var(--lantern) }
.penalty { color: var(--flag) }

.free .out { background: var(--go); color: var(--background); font-weight: 600 }
.buttons button { font-size: 0.9375rem }
.buttons .ghost { padding-inline: 0.45rem }
.change { margin-inline-start: auto }

@media (max-width: 32rem) {
  .gates { flex: 1 0 100% }
  .gates button { flex: 1; height: 3rem }
  .release p { max-width: 6.5rem }
  .team .buttons { display: grid; grid-template-columns: repeat(4, 1fr) }
  .team .buttons button { flex-direction: column; gap: 0.1rem; height: auto; margin: 0; padding: 0.45rem 0; font-size: 0.8rem }
  .team .buttons :global(svg) { width: 1.2rem; height: 1.2rem }
}
