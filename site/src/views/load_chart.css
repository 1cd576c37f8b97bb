.hours { display: grid; grid-template-columns: 2.4rem minmax(0, 1fr); gap: 4px 0; align-items: center; font-size: 0.8rem; }

.bars {
  position: relative;
  display: grid;
  grid-template-columns: repeat(24, minmax(0, 1fr));
  gap: clamp(1px, 0.2vw, 2px);
  height: 2.25rem;
}

.hour { display: flex; align-items: end; background: var(--muted); cursor: pointer; }
.hour i { flex: 1; min-height: 2px; }
.chosen { z-index: 1; outline: 2px solid var(--foreground); outline-offset: 1px; }
.limit { position: absolute; inset-inline: 0; border-top: 1px dashed var(--foreground); pointer-events: none; }

.within { background: var(--battery); }

/* It's striped so that it can be told apart without its color. */
.over { background: repeating-linear-gradient(135deg, var(--generator) 0 3px, color-mix(in srgb, var(--generator) 45%, white) 3px 5px); }
