.replay { display: flex; align-items: center; gap: 1rem; padding-bottom: 0.7rem }
button { min-width: 6rem }
input { flex: 1; min-width: 0; max-width: none }
