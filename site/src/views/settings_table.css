section { container-type: inline-size; --row-background: var(--panel); }
section :global(td) { padding-block: 0.3rem; height: auto; font-variant-numeric: tabular-nums; }
section :global(.setting), section :global(th:first-child) { text-align: start; }
section :global(th:first-child *) { flex-direction: row; justify-content: start; }
.narrow-bill { display: none; }

/* The rest of a row plots its latest start, so this cell lies over that link and its highlight. */
section :global(td.cheapest) {
  position: relative;
  z-index: 1;
  padding: 0;
  text-align: start;
  background: var(--panel);
  box-shadow: none;
}

section :global(:is(td, th):last-child) { border-inline-start: 1px solid var(--rule); }
section :global(th:last-child) { text-align: start; }
section :global(th:last-child *) { flex-direction: row; justify-content: start; }

.cheapest-plan, .no-saving {
  display: flex;
  gap: 0 0.6rem;
  justify-content: start;
  align-items: center;
  width: 100%;
  padding: 0.3rem 0.75rem;
}

.cheapest-plan[aria-current="true"] { background: var(--secondary); }
.time { color: var(--primary-text); text-decoration: underline; text-underline-offset: 0.2em; }

.difference { display: grid; grid-template-columns: 1fr 3.4rem; gap: 0.5rem; align-items: center; }
.saving { color: var(--saving); }
.loss { color: var(--backup); }
.track { position: relative; height: 0.9rem; min-width: clamp(2.2rem, 100cqw - 52rem, 22rem); }
.bar { position: absolute; height: 100%; border-radius: 2px; background: currentColor; }
.zero { position: absolute; inset-block: -0.6rem; border-left: 1px solid var(--muted-foreground); }

@container (width < 48rem) {
  section :global(th), .no-saving { white-space: normal; }
  section :global(th *) { white-space: normal; text-align: inherit; }
  section :global(th) { padding-block: 0.3rem; }
  .no-saving { font-size: 0.75rem; }
  section :global(:is(th, td)) { padding-inline: 0.4rem; }
  .cheapest-plan, .no-saving { flex-wrap: wrap; padding-inline: 0.4rem; }
}

/* A narrow table leaves out the low point and the backup, and puts each bill under its start. */
@container (width < 36rem) {
  section :global(:is(th, td, col):nth-child(n + 3):nth-child(-n + 5)) { display: none; }
  .narrow-bill { display: block; }
  .difference { grid-template-columns: 1fr; gap: 0.15rem; }
  .zero { inset-block: -0.15rem; }
  .cheapest-plan { flex-direction: column; align-items: start; }
}

@media (forced-colors: active) {
  :is(.row-link, .cheapest-plan)[aria-current="true"] { color: HighlightText; background: Highlight; }
  [aria-current="true"] .time { color: inherit; }
}
