.takes-dialog { width: 36rem; max-width: calc(100vw - 1rem); }
header { display: flex; flex-wrap: nowrap; justify-content: space-between; align-items: start; gap: 1rem; }
h2 { font: 700 1.4rem/1.25 var(--font-script); }
