.charts {
  display: grid;
  grid-template-columns: 9.25rem repeat(3, minmax(0, 1fr));
  align-items: start;
  column-gap: 0.5rem;
}

/* The sessions start below a chart's title and ticks, so that each lines up with its row. */
.sessions { display: grid; padding-top: 42px; }
h3 { margin: 0; height: 24px; font-size: 0.95rem; line-height: 24px; text-align: center; }
h3 small { font-weight: 400; color: var(--muted-foreground); }

.session {
  display: grid;
  align-content: center;
  justify-content: start;
  gap: 0;
  min-height: 0;
  padding: 0 0.5rem;
  border-radius: 6px;
  font-size: 11.5px;
  line-height: 1.15;
  text-align: start;
  white-space: nowrap;
  color: var(--muted-foreground);
}

.session:hover { background: var(--muted); }
.session[aria-pressed="true"] { background: var(--selected); box-shadow: inset 3px 0 var(--primary); }
.session b { margin-right: 2px; font-size: 13px; font-weight: 600; color: var(--foreground); }
.session small { font-size: inherit; }

.ticks {
  position: relative;
  display: flex;
  justify-content: space-between;
  height: 18px;
  margin: 0 16px;
  font-size: 11px;
  color: var(--muted-foreground);
}

.tick { position: absolute; translate: -50%; }
.chart { container-type: inline-size; }
.chart:not(.brushed) > :global(:last-child) { filter: grayscale(1); opacity: 0.6; }

@container (max-width: 14.5rem) {
  .ticks span:not(.tick) { display: none; }
}

@media (width > 46rem) {
  .chart-switch { display: none; }
}

@media (width <= 46rem) {
  .charts { grid-template-columns: 8.5rem minmax(0, 1fr); margin-inline: -0.5rem; }
  .chart:not(.shown) { display: none; }
}
