.take-table { outline: none; }
.actions { display: flex; justify-content: space-between; align-items: center; gap: 0.25rem; }
