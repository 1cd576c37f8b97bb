/* A time sorts as a number, but reads as text. */
.entries :global(tr > :nth-child(2)) { grid-column: 1 / -1; text-align: start; }
