.stories { display: grid; gap: 0.5rem; margin-block: 1rem }

.story {
  display: grid;
  grid-template-columns: 2rem 1fr;
  align-items: center;
  gap: 0 0.6rem;
  padding: 0.65rem 0.9rem;
  border: 1px solid var(--border);
  border-radius: var(--radius);
  text-align: start;
}

.story:hover { border-color: var(--primary-text); background: var(--selected) }
b { grid-row: span 2; color: var(--primary-text); font-size: 1.4rem; text-align: center }
small { color: var(--muted-foreground) }

form { display: flex; flex-flow: row wrap; align-items: end; gap: 0.5rem }
label { flex: 1 1 8rem }
form button { align-self: end }
