.plays { display: inline-flex; align-items: center; gap: 0.6rem; white-space: nowrap; }
.track { width: 4rem; height: 6px; border-radius: 3px; background: var(--muted); }
.track span { display: block; min-width: 3px; height: 100%; border-radius: inherit; background: var(--chart-1); }

.open { text-align: start; }
.open:hover :global(.clip) { background: var(--accent); }
