.leftovers { display: grid; gap: 0.35rem; padding: 0.75rem 0.5rem; border-top: 1px solid var(--border); }
.leftovers > * { margin: 0; }
.leftovers ul { padding: 0; list-style: none; }
.leftovers li { margin-top: 0.3rem; }
