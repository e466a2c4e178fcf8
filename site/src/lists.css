.lists :global([role="tablist"]) { flex: none; margin-top: -0.5rem; }
.lists :global([role="tab"]) { font: 700 1.05rem var(--font-script); }
.list-panel { display: flex; flex-direction: column; gap: 0.6rem; min-height: 0; margin: 0; padding: 0; }
.list-panel :global(.scroller) { min-height: 0; margin-inline: -0.5rem; overflow-y: auto; }
.list-panel :global(.steps) { margin: 0; padding: 0; list-style: none; }

.advice { display: flex; flex-wrap: wrap; align-items: center; gap: 0.5rem 0.75rem; }
.advice p { flex: 1 1 14rem; margin: 0; color: var(--muted-foreground); }

.rank {
  display: grid;
  place-items: center;
  width: 26px;
  height: 26px;
  border-radius: 50%;
  font-weight: 700;
  background: var(--wash);
  color: var(--ink);
}

.effect { color: var(--muted-foreground); }

@media (width <= 27rem) {
  .lists :global([role="tab"]) { flex: 0 1 auto; height: auto; padding-block: 0.4rem; font-size: 0.95rem; line-height: 1.15; white-space: normal; }
}
