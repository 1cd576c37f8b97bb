.card.now { padding: 0; overflow: hidden; outline: none; }
.controls { --gap: 0.75rem; padding: 1.1rem 1.25rem 1.25rem; }
.card.now h2 { font-size: 1.5rem; }
.controls > button { width: 100%; min-height: 3rem; }
.settling :is(.switches, .late) { pointer-events: none; }

.switches {
  display: grid;
  grid-template-columns: 1fr 1fr;
  gap: 0.5rem;
}

.switches button {
  flex-direction: column;
  gap: 0.25rem;
  height: auto;
  padding: 0.8rem 0.25rem;
  font-size: 1rem;
  font-weight: 600;
  touch-action: manipulation;
}

.switches :global(svg) { width: 1.6rem; height: 1.6rem; }
.switches [aria-pressed="true"] { border-color: transparent; }
.switch-light_on[aria-pressed="true"] { background: var(--grid); color: #2b2100; }
.switch-light_off[aria-pressed="true"] { background: var(--no-power); color: white; }
.switch-generator_on[aria-pressed="true"] { background: #c4441e; color: white; }
.switch-generator_off[aria-pressed="true"] { background: #625e56; color: white; }

.late { --gap: 0.35rem; font-size: 0.9rem; }
.late span { flex: 1; white-space: nowrap; }
.late button { padding-inline: 0.55rem; }
