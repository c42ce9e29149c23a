.help { width: min(40rem, 100vw - 2rem); max-width: none }
h2 { outline: none }
p { margin-block: 0.6rem; color: var(--foreground) }
