/* The margin is one thumb of the slider below, which lines the two up. */
.plot {
  display: block;
  width: calc(100% - 32px);
  margin-inline: 16px;
  overflow: visible;
  cursor: crosshair;
  touch-action: pan-y;
  user-select: none;
}

.band { fill: var(--muted); }
.band.chosen { fill: var(--selected); }
.grid { stroke: var(--border); }
.grid.house { stroke: var(--input); stroke-dasharray: 3 3; }
.brush { fill: var(--ring); fill-opacity: 0.12; stroke: var(--ring); }

.tie { stroke: var(--input); opacity: 0.45; }
.tie.over { stroke: var(--mark); opacity: 0.8; }

.dot { fill: var(--mark); stroke: var(--card); cursor: pointer; }
.dot.later-take { stroke: var(--foreground); stroke-width: 2; }
.signed-off { fill: none; stroke: var(--foreground); transform-box: fill-box; translate: -50% -50%; pointer-events: none; }
.faded { opacity: 0.3; }
.dot:hover { stroke: var(--foreground); opacity: 1; }

@media (prefers-reduced-motion: no-preference) {
  .dot { transition: cx 300ms, fill 300ms; }
  .signed-off { transition: x 300ms; }
}
