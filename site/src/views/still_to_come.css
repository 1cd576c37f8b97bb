.still-to-come { display: flex; flex-wrap: wrap; gap: 0.5rem 1rem; align-items: center; }
.still-to-come p { flex: 1 1 18rem; margin: 0; }
.still-to-come button { border: 1px solid var(--border); background: var(--card); }
