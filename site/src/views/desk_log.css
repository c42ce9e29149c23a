ol { display: grid; gap: 0.5rem; margin: 0; padding: 0; list-style: none; font-size: 0.85rem }
li { display: flex; gap: 0.6rem; margin: 0; animation: arrive 0.4s ease-out }
time { color: var(--muted-foreground); font-variant-numeric: tabular-nums }
.stamp { padding: 0.05rem 0.35rem; font-size: 0.72rem }

.welcome {
  margin: 1.25rem 0 0;
  padding: 0.8rem 0.9rem;
  border-radius: var(--radius);
  background: var(--selected);
  font-size: 0.9rem;
}
