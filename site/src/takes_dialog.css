.takes-dialog { width: 36rem; max-width: calc(100vw - 1rem); }
header { display: flex; flex-wrap: nowrap; justify-content: space-between; align-items: start; gap: 1rem; }
h2 { font: 700 1.4rem/1.25 var(--font-script); }

.sign-off { display: flex; flex-wrap: wrap; align-items: center; gap: 0.5rem 1rem; padding: 0.6rem 0.75rem; border-radius: var(--radius); background: var(--muted); }
.sign-off p { flex: 1 1 14rem; margin: 0; }
.sign-off button { background: var(--card); box-shadow: 0 0 0 1px var(--border); }

@media (width <= 30rem) {
  .takes-dialog { padding-inline: 0.75rem; }
}
