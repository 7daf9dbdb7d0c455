fieldset { display: grid; gap: 0.4rem; align-content: start; min-width: 0; margin: 0; padding: 0; border: 0 }
legend { display: flex; justify-content: space-between; align-items: baseline; width: 100%; margin-bottom: 0.3rem; padding: 0 }
legend small, .hint { color: var(--muted-foreground); font-weight: 400 }
p { margin: 0 }

.stepper { display: grid; grid-template-columns: 3.25rem minmax(0, 1fr) 3.25rem; gap: 0.3rem }
.stepper > * { height: 3.25rem; padding: 0 }
.stepper input { width: 100%; font-size: 1.6rem; font-weight: 700; text-align: center }

.choices { display: flex; gap: 0.3rem }
.choices button { flex: 1; min-height: 3rem; padding-inline: 0.4rem }
.choices [aria-pressed="true"] { background: var(--ice); color: var(--background); font-weight: 700 }
.row { --gap: 0.25rem 1.5rem }
