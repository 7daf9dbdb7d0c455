.sum {
  display: flex;
  gap: 0.5rem;
  justify-content: space-evenly;
  padding: 1.5rem 0.75rem;
  border: 1px solid var(--border);
  border-radius: 16px;
  background: var(--card);
  text-align: center;
}
.figure { margin: 0 }
.figure strong, .sign { display: block; font-size: clamp(2rem, 7vw, 3.5rem); line-height: 1.15 }
.figure small { display: block; color: var(--muted-foreground) }
.figure small span { white-space: nowrap }
.here strong { color: var(--ice) }
.sign { color: var(--muted-foreground) }

.lists { display: grid; grid-template-columns: repeat(auto-fit, minmax(min(22rem, 100%), 1fr)); gap: 1.5rem; padding-top: 0.5rem }
section { display: grid; gap: 0.75rem; align-content: start }
h2 { margin: 0 }

.dog { grid-template-columns: auto minmax(0, 1fr) auto }
.dog > :global(svg) { width: 2rem; height: 2rem; color: var(--ice) }
.dog .reason { color: var(--foreground) }
.dog button { min-height: 2.5rem }
