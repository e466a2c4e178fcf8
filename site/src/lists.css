.lists :global([role="tablist"]) { flex: none; margin-top: -0.5rem; }
.lists :global([role="tab"]) { font: 700 1.05rem var(--font-script); }
.list-panel { display: flex; flex-direction: column; gap: 0.6rem; min-height: 0; margin: 0; padding: 0; }
.advice { display: flex; flex-wrap: wrap; align-items: center; gap: 0.5rem 0.75rem; }
.advice button { flex: none; }
.advice p { flex: 1 1 14rem; margin: 0; color: var(--muted-foreground); }
.scroller { min-height: 0; margin-inline: -0.5rem; overflow-y: auto; }
.steps, .leftovers ul { margin: 0; padding: 0; list-style: none; }
.steps li { display: flex; margin: 0; border-top: 1px solid var(--border); }

.step {
  display: grid;
  grid-template-columns: auto minmax(0, 1fr) auto;
  align-items: start;
  gap: 0.6rem;
  flex: 1;
  padding: 0.55rem 0.5rem;
  border-radius: 0;
  font-size: 12px;
  line-height: 1.4;
  text-align: start;
  outline-offset: -2px;
}

.step:hover { background: var(--muted); }
.step[aria-pressed="true"], .step[aria-current="true"] { background: var(--selected); box-shadow: inset 3px 0 var(--primary); }

.log { flex: none; flex-direction: column; gap: 0.1rem; height: auto; border-radius: 0; font-size: 12px; outline-offset: -2px; }

.rank {
  display: grid;
  place-items: center;
  width: 26px;
  height: 26px;
  border-radius: 50%;
  font-weight: 700;
  background: var(--wash);
  color: var(--ink);
}

.about { display: grid; }
.words { font: 700 1.05rem/1.4 var(--font-script); }
.effect { color: var(--muted-foreground); }
.credit { display: grid; justify-items: end; color: var(--muted-foreground); }
.credit b { font-size: 1.2rem; line-height: 1.2; color: var(--foreground); }
.opens { color: var(--destructive); text-decoration: underline dotted; }

.progress { margin: 0; padding: 0.6rem 0.75rem; border-radius: var(--radius); font-weight: 600; background: var(--muted); }
.how-to-begin { margin: 0; color: var(--muted-foreground); }
.recorded { grid-template-columns: minmax(0, 1fr) auto; align-items: center; }
.standing { display: flex; justify-content: end; align-items: center; gap: 0.6rem; }

.leftovers { display: grid; gap: 0.35rem; padding: 0.75rem 0.5rem; border-top: 1px solid var(--border); }
.leftovers > * { margin: 0; }
.leftovers li { margin-top: 0.3rem; }

@media (width <= 27rem) {
  .lists :global([role="tab"]) { flex: 0 1 auto; height: auto; padding-block: 0.4rem; font-size: 0.95rem; line-height: 1.15; white-space: normal; }

  /* A sign-off and a figure together would crowd the words, so they get a line of their own. */
  .recorded:has(.badge + .credit) { grid-template-columns: minmax(0, 1fr); row-gap: 0.1rem; }
}
