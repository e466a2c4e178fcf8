h3 { margin: 0; font-size: 0.95rem; }
.fields { display: grid; grid-template-columns: repeat(3, minmax(0, 1fr)); gap: 0.5rem; }
.unit { font-weight: 400; color: var(--muted-foreground); }
.fields input { width: 100%; min-width: 0; }
.refusal { display: block; margin-top: 0.25rem; line-height: 1.3; }
footer { align-items: center; }
.outcome { flex: 1 1 12rem; margin: 0; font-weight: 600; }

@media (width <= 30rem) {
  .unit { display: block; }
}
