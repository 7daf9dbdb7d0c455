.practice, .wake-call { display: flex; gap: 0.5rem; align-items: center; padding: 0.5rem 0.6rem 0.5rem 1rem; border-radius: 12px }
p { flex: 1 1 18rem; max-width: none; margin: 0 }

.practice { flex-wrap: wrap; border: 1px dashed color-mix(in srgb, var(--ice) 60%, transparent) }
.start { background: var(--ice); color: var(--background); font-weight: 600 }
.practice strong { color: var(--ice) }

.wake-call { border: 1px solid var(--lantern); background: color-mix(in srgb, var(--lantern) 10%, var(--card)) }
.wake-call strong, .wake-call > :global(svg) { flex: none; color: var(--lantern) }
.wake-call button { flex: none; min-height: 2.5rem }

@media (min-width: 75rem) {
  .on-board { display: none }
}
