.orders :global(.framed) { margin: 0 0 0.4rem; padding: 0 1rem; font-variant-numeric: tabular-nums }
.orders :global(td) { white-space: normal }
.orders :global(tbody tr:last-child td) { border-bottom: 0 }
.trains { white-space: nowrap }
small, .agrees { color: var(--muted-foreground) }
.agrees::after { content: " ✓"; color: var(--success) }
.alarming { color: var(--destructive); font-weight: 700 }

/* "Given at" and "Changing" are left out of a phone's cards, which are long enough without them,
   and out of a table that has no room for them. */
@media (width <= 40rem), (48rem < width <= 68rem) {
  .orders :global(:is(th, td):is(:nth-child(2), :nth-child(4))) { display: none }
}

/* A tablet's table also draws its columns closer together. */
@media (48rem < width <= 68rem) {
  .orders :global(:is(th, td)) { padding-inline: 0.35rem }
}
