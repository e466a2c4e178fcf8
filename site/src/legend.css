.legend .later-take::before { box-sizing: border-box; width: 11px; height: 11px; border: 2px solid var(--foreground); }
.legend .signed-off::before { box-sizing: border-box; width: 12px; height: 12px; border: 1px solid var(--foreground); border-radius: 2px; }
