.masthead { display: flex; flex-wrap: wrap; align-items: center; gap: 0.6rem 1.25rem; padding-block: 0.8rem }
hgroup { flex: 1 1 14rem }
h1 { margin: 0; font-size: 1.5rem; line-height: 1.2 }
hgroup p { margin: 0; color: var(--muted-foreground); font-size: 0.85rem }

dl { display: flex; gap: 1.4rem; margin: 0 }
dt { color: var(--muted-foreground); font-size: 0.7rem; letter-spacing: 0.06em; text-transform: uppercase }
dd { margin: 0; font-size: 1.4rem; font-weight: 700; line-height: 1.15; font-variant-numeric: tabular-nums }
.clock { color: #ffd470 }
.alarming dd { color: var(--destructive) }
.tools { display: flex; gap: 0.1rem }

@media (max-width: 40rem) {
  .masthead { gap: 0.5rem 0.75rem; justify-content: space-between }
  hgroup { flex-basis: 100% }
  dl { gap: 1rem }
  dt { font-size: 0.65rem; letter-spacing: 0.02em }

  /* The buttons show only their icons, and keep their words for screen readers. */
  .tools :global(button) { gap: 0; padding-inline: 0.55rem; font-size: 0 }
  .tools :global(svg) { width: 1.2rem; height: 1.2rem }
}
