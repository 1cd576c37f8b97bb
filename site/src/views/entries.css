/* A time sorts as a number, but reads as text. So its heading's arrow goes after the word. */
.entries :global(tr > :nth-child(2)) { grid-column: 1 / -1; text-align: start; }
.entries :global(th:nth-child(2) button) { flex-direction: row; }

/* On a phone's card, the times need no label. */
.entries :global(td:nth-child(2))::before { content: none; }
