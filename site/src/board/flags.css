.flag { gap: 0.1rem; border-color: color-mix(in srgb, var(--flag) 45%, transparent) }
strong { color: var(--flag) }
