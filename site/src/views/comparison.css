.comparison { padding: 1rem 1.25rem }
ul { display: grid; grid-template-columns: auto 1fr auto auto; gap: 0.4rem 0.9rem; margin: 0 0 0.5rem; padding: 0 }
li { display: grid; grid-column: 1 / -1; grid-template-columns: subgrid; align-items: center; margin: 0; font-size: 0.9rem }
.own { font-weight: 700 }

.bar { display: flex; height: 0.8rem }
.unavoidable { border-radius: 3px 0 0 3px; background: var(--accent) }
.avoidable { border-radius: 0 3px 3px 0; background: var(--input) }
.own .avoidable { background: var(--primary-text) }

.minutes, .stranded { font-variant-numeric: tabular-nums; text-align: end }
.stranded, small { color: var(--muted-foreground) }
.alarming { color: var(--destructive) }

@media (max-width: 40rem) {
  ul { grid-template-columns: 1fr auto auto }
  .bar { grid-area: 2 / 1 / auto / -1; height: 0.5rem }
}
