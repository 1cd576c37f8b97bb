@import "stet/look";

@palette { color: #e9a912; gray: warm; buttons: ink }

:root {
  --radius: 12px;
  --font-size: 16px;
  --paper: light-dark(#faf6ec, #14130f);
  --grid: #f8c630;
  --generator: #d9532b;
  --no-power: light-dark(#222a52, #5562ad);
  --battery: #17a58c;
  --hatch: light-dark(#cfc9bc, #57534a);
  --unknown: repeating-linear-gradient(135deg, var(--hatch) 0 1.5px, var(--card) 1.5px 5px);
}

html, body {
  background: var(--paper);
  print-color-adjust: exact;
}

/* Every drawing takes its colors from these classes, so they all agree with the legend. */
.is-grid { background: var(--grid); }
.is-generator { background: var(--generator); }
.is-both { background: linear-gradient(var(--generator) 75%, var(--grid) 0); }
.is-no_power { background: var(--no-power); }
.is-unknown { background: var(--unknown); }
.is-battery { background: var(--battery); }

.card { min-width: 0; }
.card h2 { font-size: 1.15rem; }

.card > header {
  display: flex;
  flex-wrap: wrap;
  gap: 0.5rem 1rem;
  align-items: center;
  justify-content: space-between;
}

@media (max-width: 40rem) {
  .card { padding: 1rem; }
}
