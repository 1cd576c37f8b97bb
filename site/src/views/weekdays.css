/* A weekday sorts as a number, but reads as text. So its heading's arrow goes after the word. */
.weekdays :global(tr > :first-child) { text-align: start; }
.weekdays :global(th:first-child button) { flex-direction: row; }

/* All five columns fit a phone. A length's minutes go under its hours, and only a sorted column has an arrow. */
@media (max-width: 40rem) {
  .weekdays :global(tr > *) { padding: 0.25rem 0.15rem; font-size: 0.85rem; line-height: 1.25; }
  .weekdays :global(th button) { gap: 0; margin: 0; padding-inline: 0; font-size: 0.72rem; white-space: normal; }
  .weekdays :global(th:not([aria-sort$="ending"]) svg) { display: none; }
  .minutes { display: block; color: var(--muted-foreground); font-size: 0.75rem; }
}
