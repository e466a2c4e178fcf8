.sentence { display: inline-flex; flex-wrap: wrap; align-items: center; gap: 3px; }

.clip {
  padding: 0.1rem 0.45rem;
  border-radius: 6px;
  font: 1rem/1.4 var(--font-script);
  background: var(--muted);
  color: var(--foreground);
}

.clip.selected { background: var(--selected); box-shadow: inset 0 0 0 1px var(--ring); }

.seam {
  display: grid;
  place-items: center;
  width: 20px;
  height: 20px;
  border-radius: 10px;
  font-size: 11px;
  background: var(--mark);
  color: var(--card);
}

.seam.is-uneven { color: #3a2800; }
.seam.is-smooth { width: 10px; height: 3px; }
