.hours {
  --seam: clamp(1px, 0.3vw, 3px);
  display: grid;
  grid-template-columns: 2.4rem minmax(0, 1fr);
  gap: 3px 0;
  align-items: center;
  font-size: 0.8rem;
}

.boxes { display: grid; grid-template-columns: repeat(24, minmax(0, 1fr)); gap: var(--seam); height: 2.25rem; }
.tall { height: 6rem; margin-bottom: 0.6rem; }

.box {
  display: flex;
  flex-direction: column-reverse;
  overflow: hidden;
  border-radius: calc(var(--seam) + 1px);
  background: var(--muted);
  cursor: pointer;
}

.chosen { z-index: 1; outline: 2px solid var(--foreground); outline-offset: 1px; }
.reading b { flex-basis: 100%; }
