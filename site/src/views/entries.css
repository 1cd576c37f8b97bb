/* A time sorts as a number, but reads as text. */
.entries :global(tr > :nth-child(2)) { grid-column: 1 / -1; text-align: start; }

/* On a phone's card, the times need no label. */
.entries :global(td:nth-child(2))::before { content: none; }
