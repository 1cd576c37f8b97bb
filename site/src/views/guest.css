.banner {
  display: flex;
  flex-wrap: wrap;
  gap: 0.5rem;
  align-items: center;
  padding: 0.6rem 1rem;
  border: 1px solid var(--grid);
  border-radius: var(--radius);
  background: color-mix(in srgb, var(--grid) 16%, var(--card));
}

.banner p { flex: 1 1 18rem; margin: 0; overflow-wrap: anywhere; }
.banner :is(a, button) { border: 1px solid var(--border); background: var(--card); }
