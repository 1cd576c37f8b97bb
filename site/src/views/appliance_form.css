form { gap: 0.85rem; }
.pair { display: grid; grid-template-columns: repeat(2, minmax(0, 1fr)); gap: 0.5rem; align-items: start; }
input, select { width: 100%; min-width: 0; }
.remove { margin-inline-end: auto; color: var(--destructive); }
