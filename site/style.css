@import "stet/look";

@palette { color: #f5b544; gray: cool }

/* The page is read at night, by someone in gloves, so it's dark and its controls are large. */
:root {
  --radius: 10px;
  --font-size: 16px;
  --font-heading: var(--font-sans);
}

/* Green means that a team may go, blue that it's resting, and amber that someone has to act. */
:root:has(.shell.dark), .dark {
  --background: #0a1120;
  --card: #111b30;
  --popover: #152139;
  --muted: #18253f;
  --secondary: #1f2e4d;
  --accent: #2a3c62;
  --muted-foreground: #a3b2cc;
  --border: #24324e;
  --go: #5fe3b0;
  --ice: #7db8ff;
  --lantern: #f8c567;
  --flag: #ff8e96;
}
:root:has(.shell.light), .light {
  --background: #eef3f9;
  --secondary: #e1e9f4;
  --accent: #d3deee;
  --border: #cfd9e8;
  --go: #08754f;
  --ice: #1f5cb0;
  --lantern: #8a5300;
  --flag: #bb2234;
}

body { font-variant-numeric: tabular-nums }

main.flow { display: grid; grid-template-columns: minmax(0, 1fr); gap: 1rem; align-content: start; padding-top: 1rem }
main.flow > * { margin-block: 0 }

h1 { margin: 0; padding-top: 0.5rem; font-size: 1.6rem }
h2 { display: flex; gap: 0.55rem; align-items: center }

.brand { min-width: 0 }
.brand .place { overflow: hidden; text-overflow: ellipsis; white-space: nowrap }

#now { margin: 0; font-size: 1.6rem; font-weight: 700; white-space: nowrap }
#now small { display: inline; color: var(--muted-foreground); font-size: 0.9rem; font-weight: 400 }

table { font-size: 0.9375rem }

/* A list of teams or of dogs. */
.cards { display: grid; gap: 0.75rem; margin: 0; padding: 0; list-style: none; outline: none }
p.empty { max-width: none; min-height: 7rem; margin: 0; padding: 1.25rem; border: 1px dashed var(--border); border-radius: 14px; place-content: center }
.cards:empty { display: none }
:where(.cards > li) {
  display: grid;
  gap: 0.6rem 0.8rem;
  align-items: center;
  margin: 0;
  padding: 0.8rem 0.9rem;
  border: 1px solid var(--border);
  border-radius: 14px;
  background: var(--card);
}
.cards h3 { margin: 0; font-size: 1.1rem; overflow-wrap: anywhere }
.cards h3 small { color: var(--muted-foreground); font-weight: 400; white-space: nowrap }
.cards p { margin: 0; color: var(--muted-foreground); font-size: 0.875rem; overflow-wrap: anywhere }
.cards .buttons { grid-column: 1 / -1; display: flex; flex-wrap: wrap; gap: 0.25rem }
.cards .buttons button { min-height: 2.5rem }

/* Forms. These are here because each form's fields come from several files. */
.form-dialog { width: min(33rem, 100vw - 1rem); max-width: none }
.form-dialog h2 { --bib-size: 1rem; margin-bottom: 0.4rem; outline: none; overflow-wrap: anywhere }
.form-dialog footer { display: flex; gap: 0.5rem; justify-content: end }
.form-dialog footer button { min-height: 3rem; padding-inline: 1.25rem }
.form-fields { display: grid; grid-template-columns: repeat(auto-fit, minmax(13rem, 1fr)); gap: 1.1rem 1.5rem }
.form-fields label { align-content: start }
.form-fields .roster { min-height: 6rem; max-height: 14rem }
.form-fields .whole { grid-column: 1 / -1; margin: 0 }

/* Toasts move into an open dialog and are drawn over it, so they're hidden unless there's room beside it. */
@media (max-width: 77rem) {
  dialog .toasts { display: none }
}

.outlook { padding: 0.7rem 1rem; border-radius: 12px; background: color-mix(in srgb, var(--ice) 12%, transparent) }
.outlook.early { background: color-mix(in srgb, var(--flag) 14%, transparent) }
.outlook.early strong { color: var(--flag) }
.outlook p { margin: 0 }

.picker input { width: 100%; height: 3rem }
.picker [role="listbox"] { height: min(24rem, 50dvh); max-height: none; margin-block: 0.5rem; overflow: auto }
.picker [role="option"] { --bib-size: 0.95rem; display: flex; gap: 0.75rem; align-items: center; min-height: 3rem }
.picker [role="option"] small { margin-inline-start: auto; color: var(--muted-foreground) }
