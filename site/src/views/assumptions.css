.assumptions { --gap: 0.75rem; }
.fields { display: grid; grid-template-columns: repeat(2, minmax(0, 1fr)); gap: 0.75rem; align-items: end; }
.fields :is(input, select) { width: 100%; min-width: 0; }
.kinds { width: 100%; }
.kinds button { flex: 1; }
.highest dt + dd { font-size: 1.25rem; line-height: 2.5rem; }
.households { --gap: 0.3rem; }
.households button { flex: auto; padding-inline: 0.4rem; font-size: 0.8rem; }
.households [aria-pressed="true"] { background: var(--foreground); color: var(--card); }

@media (min-width: 56rem) {
  .assumptions { order: -1; }
  .assumptions:not(:last-child) { grid-row: span 2; }
}
