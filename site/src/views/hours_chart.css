/* Each chart sets its own --row-gap, --seam between hours, and --corner of an hour. */
.hours {
  display: grid;
  grid-template-columns: 2.4rem minmax(0, 1fr);
  gap: var(--row-gap) 0;
  align-items: center;
  font-size: 0.8rem;
}

.cells {
  position: relative;
  display: grid;
  grid-template-columns: repeat(24, minmax(0, 1fr));
  gap: var(--seam);
  height: 2.25rem;
}

.tall { height: 6rem; margin-bottom: 0.6rem; }

/* What's in an hour is stacked from the bottom. */
.hour {
  display: flex;
  flex-direction: column-reverse;
  overflow: hidden;
  border-radius: var(--corner);
  background: var(--muted);
  cursor: pointer;
}

.chosen { z-index: 1; outline: 2px solid var(--foreground); outline-offset: 1px; }
