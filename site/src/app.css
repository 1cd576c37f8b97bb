.page { max-width: 72rem; margin: 0 auto; padding: 0 clamp(0.75rem, 3vw, 2rem) 3rem; }

.masthead { display: flex; flex-wrap: wrap; gap: 0.25rem; align-items: center; padding: 1rem 0 0.75rem; }

h1 { display: flex; margin: 0 auto 0 0; font-size: clamp(0.9rem, 3.6vw, 1.4rem); white-space: nowrap; }
h1 span { padding: 0.35em 0.5em; }
h1 .on { border-radius: 0.5em 0 0 0.5em; background: var(--grid); color: #2b2100; }
h1 .off { border-radius: 0 0.5em 0.5em 0; background: #222a52; color: white; }

/* This stays in view, below any toast, and moves no button from under a finger. */
.unsaved { position: sticky; bottom: 0.5rem; z-index: 5; background: color-mix(in srgb, var(--destructive) 12%, var(--card)); }
.above-warning { --toasts-inset: auto 1rem 5rem auto; }

.page :global([role="tab"]) { font-size: 1rem; }

@media (max-width: 40rem) {
  .page :global([role="tab"]) { flex: 1; justify-content: center; }
}
