.plot { position: relative; }
svg { position: absolute; inset: 0; width: 100%; height: 100%; overflow: visible; }
svg :global(*) { vector-effect: non-scaling-stroke; stroke-linejoin: round; }

.gridline { position: absolute; inset-inline: 0; border-top: 1px solid var(--rule); }
.gridline span {
  position: absolute;
  right: calc(100% + 0.4rem);
  translate: 0 -50%;
  font-size: 0.75rem;
  font-variant-numeric: tabular-nums;
  color: var(--muted-foreground);
  white-space: nowrap;
}

.caption {
  display: flex;
  flex-wrap: wrap;
  gap: 0.1rem 1rem;
  justify-content: space-between;
  align-items: center;
}

h3 { margin: 0; font: 600 0.9rem var(--font-sans); }
ul { display: flex; flex-wrap: wrap; gap: 0.1rem 1rem; margin: 0; padding: 0; list-style: none; }

li {
  display: flex;
  gap: 0.4rem;
  align-items: center;
  margin: 0;
  font-size: 0.8rem;
  color: var(--muted-foreground);
}

li.line::before, li.dashed::before {
  width: 1.1rem;
  height: 0;
  border-radius: 0;
  border-top: 2px solid var(--paint);
  background: none;
}

li.dashed::before { border-top-style: dashed; }

/* A gridline in the color of text would hide a dashed line that runs along it. */
@media (forced-colors: active) {
  .gridline { forced-color-adjust: none; }
  .gridline span { color: CanvasText; }
}
