.sizes { display: grid; gap: 0.2rem; margin-inline: -0.5rem; }

.size {
  display: grid;
  grid-template-columns: 8.5rem minmax(0, 1fr) 9.5rem;
  gap: 0.3rem 0.75rem;
  align-items: center;
  width: 100%;
  padding: 0.6rem 0.5rem;
  border-radius: 10px;
}

.size[aria-pressed="true"] {
  background: color-mix(in srgb, var(--battery) 10%, var(--card));
  box-shadow: inset 0 0 0 1.5px var(--battery);
  color: var(--foreground);
}

.name { display: flex; gap: 0.5rem; align-items: center; white-space: nowrap; }
.size .strip { height: 1.6rem; }
.size .strip > * { transition: flex-grow 0.3s; }
.saved { text-align: end; white-space: nowrap; }
.saved small { display: inline-block; min-width: 2.4rem; color: var(--muted-foreground); }

h3 { font-size: 0.95rem; }
.reasons { display: grid; grid-template-columns: repeat(auto-fit, minmax(min(100%, 22rem), 1fr)); gap: 0 2rem; margin: -0.5rem 0 0; padding: 0; font-size: 0.9rem; }
.reasons li { display: flex; gap: 0.75rem; justify-content: space-between; margin: 0; padding: 0.4rem 0; border-top: 1px solid var(--border); }
.reasons b { white-space: nowrap; }
.reasons .muted b { font-weight: normal; }

@media (max-width: 66rem) {
  .size { grid-template-columns: 1fr auto; }
  .size .strip { grid-area: 2 / 1 / 3 / 3; height: 0.8rem; }
}
