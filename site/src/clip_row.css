li { display: flex; margin: 0; border-top: 1px solid var(--border); }

.step {
  display: grid;
  grid-template-columns: auto minmax(0, 1fr) auto;
  align-items: start;
  gap: 0.6rem;
  flex: 1;
  padding: 0.55rem 0.5rem;
  border-radius: 0;
  font-size: 12px;
  line-height: 1.4;
  text-align: start;
  outline-offset: -2px;
}

.step:hover { background: var(--muted); }
.step[aria-pressed="true"], .step[aria-current="true"] { background: var(--selected); box-shadow: inset 3px 0 var(--primary); }

.log { flex: none; flex-direction: column; gap: 0.1rem; height: auto; border-radius: 0; font-size: 12px; outline-offset: -2px; }

.about { display: grid; }
.words { font: 700 1.05rem/1.4 var(--font-script); }
.credit { display: grid; justify-items: end; color: var(--muted-foreground); }
.credit b { font-size: 1.2rem; line-height: 1.2; color: var(--foreground); }
.opens { color: var(--destructive); text-decoration: underline dotted; }
