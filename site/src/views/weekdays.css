/* A weekday sorts as a number, but reads as text. So its heading's arrow goes after the word. */
.weekdays :global(tr > :first-child) { text-align: start; }
.weekdays :global(th:first-child button) { flex-direction: row; }
