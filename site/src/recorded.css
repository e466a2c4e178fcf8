.progress { margin: 0; padding: 0.6rem 0.75rem; border-radius: var(--radius); font-weight: 600; background: var(--muted); }
.how-to-begin { margin: 0; color: var(--muted-foreground); }
.step.recorded { grid-template-columns: minmax(0, 1fr) auto; align-items: center; }
.standing { display: flex; justify-content: end; align-items: center; gap: 0.6rem; }

@media (width <= 27rem) {
  /* A sign-off and a figure together would crowd the words, so they get a line of their own. */
  .step.recorded:has(.badge + :global(.credit)) { grid-template-columns: minmax(0, 1fr); row-gap: 0.1rem; }
}
