.figures { display: grid; grid-template-columns: 1.12fr 1fr 1.05fr 0.9fr 27.5rem; gap: 1rem; margin: 0; }
.figures > div { border-left: 3px solid var(--mark); padding-left: 0.75rem; }
dt { font-weight: 600; color: var(--foreground); }
dd { margin: 0; font-size: 13px; line-height: 1.3; color: var(--muted-foreground); }

strong, .example {
  display: flex;
  align-items: center;
  min-height: 2rem;
  font-size: 1.75rem;
  font-weight: 700;
  line-height: 1;
  font-variant-numeric: tabular-nums;
  color: var(--ink);
}

.example { --muted: var(--card); }

@media (width < 72rem) {
  .figures { grid-template-columns: repeat(4, minmax(0, 1fr)); }
  .worst { grid-column: 1 / -1; }
}

@media (width <= 46rem) {
  .figures { grid-template-columns: 1fr 1fr; }
}
