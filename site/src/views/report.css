.report { display: grid; grid-template-columns: minmax(0, 1fr); gap: 1.75rem; animation: arrive 0.6s ease-out }
header { display: flex; flex-wrap: wrap; align-items: end; justify-content: space-between; gap: 1rem }
h2 { margin: 0; font-size: clamp(1.7rem, 3vw, 2.4rem); line-height: 1.15; outline: none }
.caption { margin-bottom: 0.2rem }
.verdict { margin: 0.3rem 0 0; color: var(--muted-foreground); font-size: 1.05rem }

button:not(.primary) { border: 1px solid var(--input); background: var(--card) }

.summary { display: grid; grid-template-columns: repeat(auto-fit, minmax(min(32rem, 100%), 1fr)); gap: 1rem }
dl { display: grid; grid-template-columns: 1.3fr 1fr 1fr; align-content: center; margin: 0; padding: 1.1rem 0 }
dl div { padding-inline: 1.25rem }
dl div + div { border-inline-start: 1px solid var(--border) }
dt { font-size: 0.9rem; font-weight: 600 }
dd { margin: 0 }
.figure { font-size: 2.6rem; font-weight: 700; line-height: 1.25; font-variant-numeric: tabular-nums }
.note { color: var(--muted-foreground); font-size: 0.8rem }
.alarming .figure { color: var(--destructive) }

@media (max-width: 40rem) {
  dl { grid-template-columns: 1fr 1fr; row-gap: 1rem }
  dl div:first-child { grid-column: 1 / -1 }
  dl div:nth-child(2) { border: 0 }
}
