.common { display: grid; grid-template-columns: repeat(4, auto); gap: 0.35rem; }
.common button { gap: 0.1rem; min-height: 2.5rem; padding-inline: 0.2rem; font-size: 0.8rem; }
.other { grid-column: 1 / -1; }
.tally { font-size: 0.85rem; }

.appliances:has(li) { border-block: 1px solid var(--border); }
.appliances li { gap: 0.25rem; padding: 0; }
.appliances label { flex: 1; align-items: center; min-width: 0; padding-block: 0.45rem; font-size: 0.9rem; }
.appliances span { min-width: 0; overflow-wrap: anywhere; }
.appliances small { display: block; color: var(--muted-foreground); font-size: 0.8rem; }
.unticked span { color: var(--muted-foreground); }

/* A long list mustn't push the inverter far from the savings beside it. */
@media screen and (min-width: 56rem) {
  .appliances { max-height: 20rem; overflow-y: auto; }
}
