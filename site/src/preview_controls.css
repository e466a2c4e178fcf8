.preview { display: grid; padding: 0.6rem 0.75rem; border-radius: var(--radius); background: var(--muted); }
.preview small { color: var(--muted-foreground); }
.payoff { margin: 0 0 0.4rem; font-weight: 600; }

/* A bar is as wide as the slider's thumb, so the thumb stops under each one. */
.bars { display: flex; justify-content: space-between; align-items: end; gap: 1px; height: 3.5rem; }
.bar { flex: 0 1 16px; min-height: 1px; border-radius: 3px 3px 0 0; background: var(--mark); opacity: 0.3; }
.bar:hover { opacity: 0.6; cursor: pointer; }
.bar.current { opacity: 1; }
input[type="range"] { width: 100%; margin: 0; }
.ends { display: flex; justify-content: space-between; font-size: 11.5px; color: var(--muted-foreground); }

.preview-notice {
  position: fixed;
  inset: auto 0 0.75rem;
  z-index: 10;
  display: flex;
  align-items: center;
  gap: 0.75rem;
  width: fit-content;
  max-width: calc(100vw - 1.5rem);
  margin-inline: auto;
  padding: 0.45rem 0.5rem 0.45rem 1rem;
  border-radius: 14px;
  background: var(--foreground);
  color: var(--background);
  box-shadow: 0 6px 24px #0004;
}

.preview-notice button { flex: none; }
