.actions > * { flex: auto; }
