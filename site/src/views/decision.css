.decision, .weighing { display: grid; gap: 0.9rem }
h2 { margin: 0 0 0.3rem; font-size: clamp(1.4rem, 2.4vw, 1.9rem); line-height: 1.15; scroll-margin-top: 1rem }
.situation { max-width: 56rem; min-height: 2lh; margin: 0; color: var(--muted-foreground) }
.situation b { color: var(--foreground); font-weight: 600 }
.choices { display: grid; grid-template-columns: 1fr 1fr; gap: 1rem }
.balance { margin: 0; font-family: var(--font-heading); font-size: 1.1rem; font-style: italic; text-align: center }

/* A tick can shorten this. With a screenful always left below the list, the page never gets so
   short that the browser has to scroll it back. */
:global(.further-holds) + .weighing { min-height: 100vh; align-content: start }

.consequences {
  display: grid;
  grid-template-columns: repeat(auto-fit, minmax(min(28rem, 100%), 1fr));
  gap: 1.25rem 1rem;
  align-items: start;
}

@media (max-width: 40rem) {
  .choices { grid-template-columns: 1fr }
}
