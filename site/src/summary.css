.figures {
  display: flex;
  justify-content: space-between;
  gap: 1rem 1.5rem;
  margin: 0;
}

.figures > div { flex: auto; border-left: 3px solid var(--mark); padding-left: 0.75rem; }
dt { font-weight: 600; color: var(--foreground); }
dd { margin: 0; color: var(--muted-foreground); }

strong {
  margin-right: 0.25rem;
  font-size: 1.75rem;
  line-height: 1.15;
  font-variant-numeric: tabular-nums;
  color: var(--ink);
}

@media (max-width: 75rem) {
  strong { display: block; }
}

@media (max-width: 46rem) {
  .figures { display: grid; grid-template-columns: 1fr 1fr; }
}
