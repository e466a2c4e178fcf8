.take-table { outline: none; }

/* The data table would give each of these short columns room for a phrase. */
.take-table :global(table) { min-width: 0 !important; table-layout: auto; }
.take-table :global(:is(th, td)) { padding-inline: 0.25rem; }
.take-table :global(:is(th, td):first-child) { text-align: start; }
.take-table :global(:is(th, td):last-child) { width: 32%; padding-inline-start: min(2rem, 3vw); }

.actions { display: flex; justify-content: space-between; align-items: center; gap: 0.25rem; }
