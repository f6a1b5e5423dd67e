.chart {
  container-type: inline-size;
  display: grid;
  grid-template-columns: minmax(0, 1fr);
  gap: 0.55rem;
  padding-inline: 3rem 0.6rem;
}

.plots {
  display: grid;
  grid-template-columns: minmax(0, 1fr);
  gap: inherit;
  cursor: crosshair;
  touch-action: pan-y pinch-zoom;
}

.chart :global(#temperature) { height: 10rem; margin-block: 0.3rem 0.7rem; }
.chart :global(#power) { height: 8rem; margin-top: 0.3rem; }

.morning { fill: var(--indoor); opacity: 0.06; }
.backup-on { fill: var(--backup); opacity: 0.13; }
.wake-line { stroke: var(--indoor); opacity: 0.5; }
.cursor { stroke: var(--foreground); opacity: 0.55; }

.flag { position: absolute; padding: 0.1rem 0.45rem; font-size: 0.8rem; }
.wake { bottom: 0; color: var(--indoor); }
.wake.raised { top: 0.1rem; }
.wake b { white-space: nowrap; }

.joins {
  top: 0;
  border: 1px solid;
  border-radius: 0 0.4rem 0.4rem 0;
  color: var(--backup);
  background: var(--panel);
  white-space: nowrap;
}

.joins.leftward { translate: -100% 0; border-radius: 0.4rem 0 0 0.4rem; }

.hours { position: relative; height: 2.3rem; font-size: 0.75rem; color: var(--muted-foreground); }

.hour {
  position: absolute;
  display: grid;
  translate: -50% 0;
  text-align: center;
  white-space: nowrap;
}

.hour b { font-weight: 500; color: var(--foreground); }
.row-name { position: absolute; left: -3.6rem; top: 1lh; }

.modes { position: relative; height: 0.9rem; overflow: hidden; border-radius: 0.3rem; }
.modes div { position: absolute; height: 100%; background: var(--paint); }

/* The slider is unseen, and lies over the strip of modes and a thumb that's drawn in its place. */
.scrubber { position: relative; }

.scrubber .slider {
  position: absolute;
  inset: -0.6rem -0.5rem;
  width: calc(100% + 1rem);
  max-width: none;
  height: 2.1rem;
  margin: 0;
  opacity: 0;
  cursor: ew-resize;
}

.thumb {
  position: absolute;
  inset-block: -0.3rem;
  width: 0.55rem;
  translate: -50% 0;
  border: 2px solid var(--panel);
  border-radius: 0.3rem;
  background: var(--foreground);
}

.scrubber:has(:focus-visible) .thumb { outline: 2px solid var(--ring); }

@container (width < 31rem) {
  .minor { display: none; }
}

@media (forced-colors: active) {
  .wake-line, .cursor { opacity: 1; stroke-width: 1.5; }
  .backup-on { opacity: 0.2; }
}
