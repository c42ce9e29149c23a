.best-chain { display: flex; flex-wrap: wrap; align-items: center; gap: 0.4rem 0.9rem; margin-bottom: 0.6rem }
p { margin: 0 }
button { border: 1px solid var(--input) }
