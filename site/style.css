@import "stet/look";

@palette { color: #f5b544; gray: cool }

/* The page is read at night, by someone in gloves, so it's dark and its controls are large. */
:root {
  --radius: 10px;
  --font-size: 16px;
  --font-heading: "Iowan Old Style", "Palatino Linotype", Palatino, Georgia, serif;
}

/* Green means that a team may go, blue that it's resting, and amber that someone has to act. */
:root, .dark {
  --background: #0a1120;
  --card: #111b30;
  --popover: #152139;
  --border: #24324e;
  --go: #5fe3b0;
  --ice: #7db8ff;
  --lantern: #f8c567;
  --flag: #ff8e96;
}

body { font-variant-numeric: tabular-nums }

h2 { display: flex; gap: 0.55rem; align-items: center }

#now { margin: 0 0 0 auto; font-size: 1.6rem; font-weight: 700; white-space: nowrap }
#now small { color: var(--muted-foreground); font-size: 0.9rem; font-weight: 400 }

.practice {
  display: flex;
  flex-wrap: wrap;
  gap: 0.5rem;
  align-items: center;
  padding: 0.5rem 0.6rem 0.5rem 1rem;
  border: 1px dashed color-mix(in srgb, var(--ice) 60%, transparent);
  border-radius: 12px;
}
.practice p { flex: 1 1 18rem; margin: 0 }
.practice strong { color: var(--ice) }
