@import "stet/look";

@palette { color: #1f4f8f }

:root {
  --radius: 8px;
  --font-size: 15px;
  --font-heading: "Iowan Old Style", "Palatino Linotype", Palatino, Georgia, serif;
  --paper: light-dark(#f6f3ec, #0a0c10);
  --panel: #0f1b2b;
  --gutter: max(1rem, 2vw, (100vw - 88rem) / 2);
}

html, body { background: var(--paper) }
h2 { font-family: var(--font-heading) }

/* Hold is amber and go is green everywhere, as on a signal. */
.hold { --tone: light-dark(#b86a00, #f5b33c); --tone-fill: #f5b33c; --tone-ink: #2b1a00 }
.go { --tone: light-dark(#0c7a58, #4fd1a1); --tone-fill: #0c7a58; --tone-ink: #fff }

.panel { padding-inline: var(--gutter); background: var(--panel); color: var(--foreground) }
main { padding: 1.25rem var(--gutter) 3rem }

.desk {
  display: grid;
  grid-template: "queue decision" auto "log decision" 1fr / 17.5rem minmax(0, 1fr);
  gap: 1.5rem 2rem;
  align-items: start;
}

.queue { grid-area: queue }
.decision { grid-area: decision }
.desk-log { grid-area: log }

.framed { border: 1px solid var(--border); border-radius: var(--radius); background: var(--card) }

.caption {
  margin: 0 0 0.6rem;
  color: var(--muted-foreground);
  font: 600 0.75rem / 1.4 var(--font-sans);
  letter-spacing: 0.06em;
  text-transform: uppercase;
}

.stamp {
  padding: 0.1rem 0.5rem;
  border-radius: 4px;
  background: var(--tone-fill);
  color: var(--tone-ink);
  font-size: 0.8rem;
  font-weight: 700;
}

.legend {
  display: flex;
  flex-wrap: wrap;
  justify-content: center;
  gap: 0.2rem 1.25rem;
  margin: 0;
  padding: 0 1rem 0.7rem;
  color: var(--muted-foreground);
  font-size: 0.8rem;
}

.legend span::before {
  content: "";
  display: inline-block;
  width: 1.4rem;
  margin-inline-end: 0.4rem;
  border-top: 2px solid var(--tone, currentColor);
  vertical-align: middle;
}

.legend .go::before { border-top-style: dashed }

@keyframes arrive {
  from { opacity: 0; translate: 0 0.4rem }
}

@media (max-width: 56rem) {
  .desk { grid-template: "queue" "decision" "log" / minmax(0, 1fr); gap: 1rem }
}

@media (prefers-reduced-motion: reduce) {
  * { animation: none !important }
}

/* A contrast theme has its own colour for what's disabled, which is too faint if it's also dimmed. */
@media (forced-colors: active) {
  button:is(:disabled, [aria-disabled="true"]) { opacity: 1; color: GrayText }
}
