.field { display: grid; grid-template-columns: 1fr auto; gap: 0 0.5rem; align-items: center; }
.input { width: 8.6rem; min-height: 1.9rem; }
.input input { min-width: 0; min-height: 0; text-align: end; font-variant-numeric: tabular-nums; }
.input span { flex: none; font-size: 0.8rem; }
.slider, small { grid-column: 1 / -1; width: 100%; }
small { color: var(--muted-foreground); }
