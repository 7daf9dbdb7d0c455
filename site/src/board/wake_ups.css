.sleeper { --time-size: 1.35rem }
.time :global(.big-time), .sleeper .place { color: var(--foreground) }

.ringing {
  border-color: var(--lantern);
  background: color-mix(in srgb, var(--lantern) 10%, var(--card));
  box-shadow: 0 0 1.5rem color-mix(in srgb, var(--lantern) 18%, transparent);
}
.ringing .time :global(.big-time) { color: var(--lantern) }
