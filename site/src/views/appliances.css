.common { display: grid; grid-template-columns: repeat(4, minmax(0, 1fr)); gap: 0.35rem; }
.common button { gap: 0.15rem; min-height: 2.5rem; padding-inline: 0.3rem; font-size: 0.85rem; }
.other { grid-column: 1 / -1; }
.tally { font-size: 0.85rem; }

.appliances li { gap: 0.25rem; padding: 0; }
.appliances label { flex: 1; align-items: center; min-width: 0; padding-block: 0.45rem; font-size: 0.9rem; }
.appliances span { min-width: 0; overflow-wrap: anywhere; }
.appliances small { display: block; color: var(--muted-foreground); }
.unticked span { color: var(--muted-foreground); }

/* A long list mustn't push the inverter far from the savings beside it. */
@media screen and (min-width: 56rem) {
  .appliances { max-height: 20rem; overflow-y: auto; }
}
