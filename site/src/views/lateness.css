p { margin: 0 0 0.6rem }
small, .share { color: var(--muted-foreground) }

.lateness :global(.framed) { margin: 0 0 0.4rem; padding: 0 1rem; font-variant-numeric: tabular-nums }
.lateness :global(table) { table-layout: fixed }
.lateness :global(th:first-child) { width: 10rem }
.lateness :global(tbody tr:last-child td) { border-bottom: 0; font-weight: 700 }

.band { display: grid; grid-template-columns: 3rem 3.5rem 1fr; align-items: center; gap: 0.2rem 0.75rem }
.people, .share { text-align: end }
.alarming .people { color: var(--destructive); font-weight: 700 }

.bar { height: 0.6rem; overflow: hidden; border-radius: 3px; background: var(--secondary) }
.bar i { display: block; height: 100%; background: var(--muted-foreground) }
.own-plan .bar i { background: var(--primary-text) }
.band.alarming .bar i { background: var(--destructive) }

/* On a phone both columns stay side by side, with each bar under its figures. */
@media (max-width: 48rem) {
  .lateness :global(.framed) { padding: 0 0.4rem }
  .lateness :global(:is(th, td)) { padding-inline: 0.35rem; font-size: 0.85rem; white-space: normal }
  .lateness :global(th:first-child) { width: 33% }
  .band { grid-template-columns: auto auto; column-gap: 0.25rem }
  .people { text-align: start }
  .bar { grid-column: 1 / -1; height: 0.4rem }
}
