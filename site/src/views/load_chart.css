.load-chart { --row-gap: 4px; --seam: clamp(1px, 0.2vw, 2px); --corner: 0; }

.bar { min-height: 2px; }
.limit { position: absolute; inset-inline: 0; border-top: 1px dashed var(--foreground); pointer-events: none; }

.within { background: var(--battery); }

/* It's striped so that it can be told apart without its color. */
.over { background: repeating-linear-gradient(135deg, var(--generator) 0 3px, color-mix(in srgb, var(--generator) 45%, white) 3px 5px); }
