.shares { display: flex; gap: 2px; height: 10px; overflow: hidden; border-radius: 5px; }
.shares span { min-width: 2px; background: var(--mark); }
