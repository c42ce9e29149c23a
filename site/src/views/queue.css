ol { display: grid; gap: 0.5rem; margin: 0; padding: 0; list-style: none }
li { margin: 0; animation: arrive 0.4s ease-out }

.ticket {
  display: grid;
  grid-template-columns: auto 1fr;
  gap: 0.1rem 0.6rem;
  width: 100%;
  padding: 0.65rem 0.8rem;
  border: 1px solid var(--border);
  border-radius: var(--radius);
  background: var(--card);
  text-align: start;
}

.ticket:hover { border-color: var(--input) }
.ticket[aria-current] { border-color: var(--primary-text); box-shadow: inset 4px 0 var(--primary-text) }

time { font-weight: 700; font-variant-numeric: tabular-nums; color: var(--primary-text) }
small { grid-column: 1 / -1; color: var(--muted-foreground) }
.flags { grid-column: 1 / -1; display: flex; gap: 0.3rem; margin-top: 0.2rem }
.flags:empty { display: none }

/* On a phone the queue is a row that scrolls sideways, so that the decision stays in view. */
@media (max-width: 56rem) {
  ol { grid-auto-flow: column; grid-auto-columns: 16.5rem; overflow-x: auto; padding-bottom: 0.3rem }
  .ticket { height: 100%; align-content: start }
}

/* The look paints whatever is current in highlight colours, and the ticket's own would mix with
   those. So the open ticket is drawn like the others, and a heavy border marks it. */
@media (forced-colors: active) {
  .ticket[aria-current] {
    forced-color-adjust: auto;
    border: 3px solid Highlight;
    border-inline-start-width: 8px;
    color: ButtonText;
  }
}
