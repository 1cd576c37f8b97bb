form { gap: 0.85rem; }
.pair, .choices { display: grid; grid-template-columns: repeat(2, minmax(0, 1fr)); gap: 0.5rem; }
.pair input { min-width: 0; width: 100%; }

.choices label {
  width: auto;
  padding: 0.6rem;
  border: 1px solid var(--border);
  border-radius: var(--radius);
  font-size: 0.9rem;
}

.choices label:has(:checked) { border-color: var(--foreground); background: var(--selected); }
.parts { display: flex; flex-wrap: wrap; gap: 0.35rem; }
.parts button { flex: auto; padding-inline: 0.4rem; font-size: 0.85rem; }
.erase { margin-inline-end: auto; color: var(--destructive); }
.preview:has(+ .alert) { margin-bottom: 0; }
