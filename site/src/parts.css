.bib {
  position: relative;
  display: inline-grid;
  flex: none;
  place-items: center;
  width: 2.3em;
  height: 2.3em;
  padding-top: 0.35em;
  background: var(--foreground);
  color: var(--background);
  font-size: var(--bib-size, 1.2rem);
  font-weight: 800;
  line-height: 1;
  border-radius: 0 0 0.25em 0.25em;
  clip-path: polygon(14% 0, 32% 0, 39% 13%, 61% 13%, 68% 0, 86% 0, 89% 20%, 100% 30%, 100% 100%, 0 100%, 0 30%, 11% 20%);
}

.big-time { font-size: var(--time-size, 1.6rem); font-weight: 700; line-height: 1.15; white-space: nowrap }
.big-time small { color: var(--muted-foreground); font-size: 0.85rem; font-weight: 400 }
