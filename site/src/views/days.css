.strip button { min-width: 0; height: 100%; min-height: 0; padding: 0; border: 0; border-radius: 0; opacity: 1; transition: none; }
.strip button:enabled:hover { box-shadow: inset 0 0 0 2px var(--foreground); }
