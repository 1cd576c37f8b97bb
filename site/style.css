@import "stet/look";

@palette { color: #e9a912; gray: warm; buttons: ink }

:root {
  --radius: 12px;
  --font-size: 16px;
  --paper: light-dark(#faf6ec, #14130f);
  --grid: #f8c630;
  --generator: #d9532b;
  --no-power: light-dark(#222a52, #5562ad);
  --battery: #17a58c;
  --hatch: light-dark(#cfc9bc, #57534a);
  --unknown: repeating-linear-gradient(135deg, var(--hatch) 0 12.5%, var(--card) 0 50%) 0 0 / 8px 8px;
}

html, body {
  background: var(--paper);
  print-color-adjust: exact;
}

/* Every drawing takes its colors from these classes, so they all agree with the legend. */
.is-grid { background: var(--grid); }
.is-generator { background: var(--generator); }
.is-both { background: #f0935a; }
.is-no_power { background: var(--no-power); }
.is-unknown { background: var(--unknown); }
.is-battery { background: var(--battery); }

.card { min-width: 0; }
.card h2 { font-size: 1.15rem; }

.card > header {
  display: flex;
  flex-wrap: wrap;
  gap: 0.5rem 1rem;
  align-items: center;
  justify-content: space-between;
}

@media (max-width: 40rem) {
  .card { padding: 1rem; }
}

.sidebar-layout { display: grid; grid-template-columns: minmax(0, 1fr); gap: 1rem; }

@media (min-width: 56rem) {
  .sidebar-layout { grid-template-columns: 23rem minmax(0, 1fr); }
}

.legend {
  display: flex;
  flex-wrap: wrap;
  gap: 0.25rem 0.9rem;
  margin: 0;
  padding: 0;
  font-size: 0.85rem;
  list-style: none;
}

.legend li { margin: 0; }

.swatch {
  display: inline-block;
  width: 0.85em;
  height: 0.85em;
  margin-inline-end: 0.4em;
  border-radius: 3px;
  vertical-align: -0.08em;
}

.swatch.is-unknown { box-shadow: inset 0 0 0 1px var(--hatch); }

.hour-axis { display: flex; color: var(--muted-foreground); font-size: 0.72rem; }
.hour-axis span { flex: 1; padding-left: 0.25rem; border-left: 1px solid var(--hatch); }

/* A day from midnight to midnight. What's left bare at its end hasn't happened yet. */
.strip { display: flex; height: 2.25rem; overflow: hidden; border-radius: 6px; background: var(--muted); }
.strip > * { flex: none; }

/* Each figure has a name, a large number and a remark. */
dl.figures { display: grid; grid-template-columns: repeat(auto-fit, minmax(8rem, 1fr)); gap: 1rem 0.75rem; margin: 0; }
.figures > div { display: block; }
.figures :is(dt, dd) { margin: 0; color: var(--muted-foreground); font-size: 0.85rem; }
.figures dt + dd { color: var(--foreground); font-size: clamp(1.25rem, 2.4vw, 1.75rem); font-weight: 700; line-height: 1.3; }
