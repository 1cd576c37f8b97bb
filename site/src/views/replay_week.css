.charge { display: block; width: 100%; height: 1.9rem; margin-top: 0.3rem; overflow: visible; }
.strip { height: 1rem; border-radius: 0 0 5px 5px; }
.strip span:focus-visible { outline: 2px solid var(--foreground); outline-offset: -2px; }

polygon {
  fill: color-mix(in srgb, var(--battery) 16%, transparent);
  stroke: var(--battery);
  vector-effect: non-scaling-stroke;
}

.charge-swatch {
  background: color-mix(in srgb, var(--battery) 16%, transparent);
  box-shadow: inset 0 0 0 1px var(--battery);
}
