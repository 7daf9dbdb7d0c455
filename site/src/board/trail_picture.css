.scene {
  --sled-width: 6.5rem;
  position: relative;
  height: 10.625rem;
  overflow: hidden;
  border-radius: 16px;
  background: #16325a url(../../pictures/night.svg) right bottom / auto 100% no-repeat;
}

/* A team at 100% has its lead dog at the cabin's door. */
.trail { position: absolute; inset: auto calc(var(--sled-width) + 6.75rem) 1.3rem 0.5rem }

.sled {
  --bib-size: 0.8rem;
  --foreground: #fff;
  --background: #0a1120;
  --pole: 0.4rem;
  position: absolute;
  bottom: 0;
  width: var(--sled-width);
  aspect-ratio: 120 / 36;
  background: url(../../pictures/team.svg) no-repeat;
}
.height-1 { --pole: 2.4rem }
.height-2 { --pole: 4.4rem }
.sled::before { content: ""; position: absolute; bottom: 100%; left: 7%; height: var(--pole); border-left: 1px solid #fff7 }
.sled :global(.bib) { position: absolute; bottom: calc(100% + var(--pole)); left: 7%; translate: -50% }

@media (prefers-reduced-motion: no-preference) {
  .sled { transition: left 1.2s ease-in-out }
}

.ends {
  position: absolute;
  inset: auto 2.4rem 0.1rem 0.9rem;
  display: flex;
  gap: 1rem;
  justify-content: space-between;
  max-width: none;
  margin: 0;
  color: #0a1428;
  font-size: 0.75rem;
  font-weight: 700;
  white-space: nowrap;
}

@media (max-width: 40rem) {
  .scene { --sled-width: 3.5rem }
}
