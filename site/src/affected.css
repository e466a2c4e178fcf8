/* The page would jump under the pointer if this shrank with each selection. */
.panel { min-height: 48rem; }

.shares { display: flex; gap: 2px; height: 10px; overflow: hidden; border-radius: 5px; }
.shares span { min-width: 2px; background: var(--mark); }
