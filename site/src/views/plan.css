/* There's room for the usual words, so the sliders below seldom move as they're dragged. */
.verdict {
  container-type: inline-size;
  min-height: 8.5rem;
  display: grid;
  gap: 0.5rem;
  align-content: start;
}

.roomy { min-height: 10rem; }

h2 { font-size: clamp(1.4rem, 5.3cqw, 2.1rem); line-height: 1.15; }
.tone-saving { color: var(--saving); }
.tone-loss { color: var(--backup); }
.reason { color: var(--muted-foreground); max-width: 44rem; }
.surprise { font-weight: 500; color: var(--foreground); }
.wake-up { display: flex; gap: 0.5rem; align-items: center; }
.wake-up :global(svg) { flex: none; color: var(--indoor); }
.late, .late :global(svg) { color: var(--cold); font-weight: 600; }

.pinned {
  position: sticky;
  top: 0;
  z-index: 1;
  grid-column: 1 / -1;
  display: flex;
  gap: 1rem;
  justify-content: space-between;
  align-items: center;
  min-height: 3.8rem;
  border-bottom: 1px solid var(--rule);
  background: var(--background);
}

.plan-controls { display: grid; grid-template-columns: 2fr 3fr; gap: 0.75rem 2.5rem; }

.plan-control {
  display: flex;
  flex-wrap: wrap;
  gap: 0.25rem 0.6rem;
  align-items: center;
  align-content: start;
}

.plan-control label { color: var(--muted-foreground); }
.plan-control strong { font-size: 1.15rem; font-variant-numeric: tabular-nums; }
.plan-control .slider { order: 1; width: 100%; accent-color: var(--indoor); }
.automatic { margin-inline-start: auto; }

@media (width < 46rem) {
  .plan-controls { grid-template-columns: 1fr; }
}
