ol { margin: 0; padding: 0; overflow: hidden; list-style: none }
li { margin: 0 }
li + li { border-top: 1px solid var(--border) }

label { display: flex; align-items: center; gap: 0.7rem; width: 100%; padding: 0.55rem 0.9rem; cursor: pointer }
label:hover { background: var(--secondary) }
label:has(:checked) { box-shadow: inset 4px 0 var(--tone) }
input { flex: none; margin: 0 }

.about { display: flex; flex-wrap: wrap; align-items: center; gap: 0.1rem 0.7rem }
strong { min-width: 10.5rem }
small { color: var(--muted-foreground); font-weight: 400 }
