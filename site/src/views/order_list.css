.orders :global(.framed) { margin: 0 0 0.4rem; padding: 0 1rem; font-variant-numeric: tabular-nums }
.orders :global(tbody tr:last-child td) { border-bottom: 0 }
small, .agrees { color: var(--muted-foreground) }
.agrees::after { content: " ✓"; color: var(--success) }
.alarming { color: var(--destructive); font-weight: 700 }

/* On a phone each order is a card, which is long enough without these. */
@media (max-width: 40rem) {
  .orders :global(td.detail) { display: none }
}
