.close-up { width: 46rem; max-width: calc(100vw - 1rem); }
header { display: flex; flex-wrap: nowrap; justify-content: space-between; align-items: start; gap: 1rem; }
h2 { font: 700 1.4rem/1.25 var(--font-script); }

.score { display: grid; grid-template-columns: 7.5rem minmax(0, 1fr); align-items: center; gap: 0.35rem; }
.takes { grid-column: -2; display: grid; grid-auto-flow: column; grid-auto-columns: 1fr; text-align: center; }
.takes b { font: 700 1.1rem var(--font-script); }
h3 { margin: 0; font-size: 0.95rem; }
small { display: block; font-size: 12px; font-weight: 400; color: var(--muted-foreground); }

svg { width: 100%; border-radius: 8px; background: var(--muted); stroke-linecap: round; }
.take { stroke: var(--chart-1); stroke-width: 6; }
.gap line { stroke: var(--input); stroke-width: 2; }
.gap text { font-size: 12px; text-anchor: middle; fill: var(--muted-foreground); }
.gap.over line { stroke: var(--mark); stroke-width: 6; }
.gap.over text { font-weight: 700; fill: var(--ink); }

.stories { display: grid; gap: 0.75rem; margin-bottom: 0; padding: 0; list-style: none; }
.stories li { display: flex; flex-wrap: wrap; align-items: center; gap: 0.2rem 0.6rem; margin: 0; }
.stories p { width: 100%; margin: 0; color: var(--muted-foreground); }

@media (width <= 46rem) {
  .score { grid-template-columns: minmax(0, 1fr); }
  h3 small { display: inline; }
  .gap text { font-size: 10px; letter-spacing: -0.2px; }
}
