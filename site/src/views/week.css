.pager { --gap: 0.25rem; font-size: 0.9rem; }
.week { display: grid; gap: 0.5rem; }
.day { display: grid; grid-template-columns: 3rem minmax(0, 1fr); align-items: end; }
.day-name { display: grid; font-size: 0.85rem; line-height: 1.2; }
.day-name small { color: var(--muted-foreground); font-size: 0.75rem; line-height: 1.2; }
