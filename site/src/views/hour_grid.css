.hour-grid { --row-gap: 3px; --seam: clamp(1px, 0.3vw, 3px); --corner: calc(var(--seam) + 1px); }
.hour-grid :global(.reading b) { flex-basis: 100%; }
