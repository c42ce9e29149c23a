.choice {
  display: flex;
  flex-direction: column;
  gap: 0.65rem;
  padding: 0.9rem 1.1rem;
  border: 1px solid var(--border);
  border-top: 4px solid var(--tone);
  border-radius: var(--radius);
  background: var(--card);
}

header { display: flex; align-items: center; justify-content: space-between; gap: 1rem }
p, dl, dd, ul, li { margin: 0 }
ul { padding: 0; list-style: none }

button {
  min-width: 8.5rem;
  height: 2.75rem;
  border: 0;
  background: var(--tone-fill);
  color: var(--tone-ink);
  font-size: 1.1rem;
  font-weight: 700;
}

button:hover { filter: brightness(1.08) }
.leaves { color: var(--muted-foreground); text-align: end }
.leaves span { white-space: nowrap }
.leaves b { color: var(--foreground) }

.figures { display: flex; justify-content: space-between; gap: 1rem }
.figures div { display: flex; flex-direction: column-reverse }
.figures div:last-child { padding-inline-start: 1.1rem; border-inline-start: 1px solid var(--border) }
.figures dt { color: var(--muted-foreground); font-size: 0.8rem; font-weight: 400 }
.figures dd { font-size: 1.9rem; font-weight: 700; line-height: 1.1; font-variant-numeric: tabular-nums }
.figures .stranded { color: var(--muted-foreground) }
.alarming, .figures .alarming dd, .figures .alarming dt, .cost b { color: var(--destructive) }

.bar { display: flex; height: 0.6rem; overflow: hidden; border-radius: 0.3rem; background: var(--secondary) }
.group-changing { background: light-dark(#1f4f8f, #8db8f5) }
.group-loses_connection { background: light-dark(#9a5bb8, #c99be0) }
.group-gains_connection { background: light-dark(#2a9bb0, #5fcfe0) }
.group-stranded_either_way { background: var(--destructive) }
.group-aboard { background: light-dark(#7ea6dc, #4f7fc0) }
.group-other_trains { background: light-dark(#aab2be, #737d8c) }

.stakes { display: grid; gap: 0.15rem; font-size: 0.9rem }
.stakes li { display: flex; align-items: baseline; gap: 0.5rem }
.stakes i { flex: none; width: 0.6rem; height: 0.6rem; border-radius: 2px }
.unharmed { color: var(--muted-foreground) }
.unharmed i { opacity: 0.35 }
.cost { margin-inline-start: auto; font-variant-numeric: tabular-nums; text-align: end }

.notes { display: grid; gap: 0.2rem; padding-top: 0.6rem; border-top: 1px solid var(--border); font-size: 0.875rem }
.notes li { display: flex; gap: 0.5rem }
.notes :global(svg) { flex: none; margin-top: 0.2em }
