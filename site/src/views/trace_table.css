.trace :global(.framed) { margin: 0; padding: 0 }
.trace :global(table) { font-size: 0.875rem; font-variant-numeric: tabular-nums }
.trace :global(td), .trace :global(th) { position: relative; height: auto; padding: 0.38rem 0.6rem }
.trace :global(td:not(:first-child)) { white-space: nowrap }
.trace :global(td:first-child) { padding-inline-start: 2rem; white-space: normal }
.trace :global(th:nth-child(n + 3)), .late b { font-weight: 700 }
.late b { color: var(--tone) }
.trace :global(td.due), .punctual { color: var(--muted-foreground) }

/* The first column is drawn as a route: a rail with a mark for each step. */
.event::before, .event::after { content: ""; position: absolute }
.event::before { inset: -1px auto 0 0.95rem; border-left: 2px solid var(--primary-text) }

.event::after {
  top: calc(50% - 5px);
  left: calc(0.95rem - 4px);
  box-sizing: border-box;
  width: 10px;
  height: 10px;
  border: 2px solid var(--primary-text);
  border-radius: 50%;
  background: var(--card);
}

.step-departure, .step-next_trip { font-weight: 600 }
.step-departure::before { top: 50% }
.step-departure::after, .step-next_trip::after { background: var(--primary-text) }
.step-next_trip_end::before, :global(tr:last-child) .event::before { bottom: 50% }
.step-meeting { font-style: italic }
.step-meeting::after { border-radius: 1px; rotate: 45deg }
.step-other_arrival::before, .step-other_departure::before { display: none }
.step-other_arrival::after, .step-other_departure::after { border-color: var(--input); background: var(--input) }
