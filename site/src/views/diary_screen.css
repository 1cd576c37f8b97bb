.steps { display: grid; grid-template-columns: repeat(auto-fit, minmax(14rem, 1fr)); gap: 1rem 2.5rem; color: var(--muted-foreground); }
.steps li { margin: 0; }
.steps li::marker { color: var(--primary-text); font-weight: 700; }
.steps b { display: block; color: var(--foreground); }
