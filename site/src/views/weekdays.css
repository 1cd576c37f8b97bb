/* A weekday sorts as a number, but reads as text. */
.weekdays :global(tr > :first-child) { text-align: start; }
