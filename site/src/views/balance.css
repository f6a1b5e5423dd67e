.chart { display: grid; gap: 0.4rem; padding-inline: 1.8rem 0.4rem; }
.chart :global(#curves) { height: 13.5rem; margin-top: 0.3rem; }
.tonight { --paint: color-mix(in srgb, var(--cold) 28%, transparent); }
rect.tonight { fill: var(--paint); stroke: var(--paint); }
.degrees { position: relative; height: 1.1rem; font-size: 0.75rem; color: var(--muted-foreground); }
.degrees span { position: absolute; translate: -50% 0; }

/* The band stays pale, so that the curves show through it, and gets an edge. */
@media (forced-colors: active) {
  rect.tonight { stroke: var(--cold); stroke-width: 2; }
  li.tonight::before { box-sizing: border-box; border: 2px solid var(--cold); }
}
