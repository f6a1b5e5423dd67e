section { container-type: inline-size; --row-background: var(--panel); }
section :global(td) { padding-block: 0.3rem; height: auto; font-variant-numeric: tabular-nums; }
section :global(.setting), section :global(th:first-child) { text-align: start; }
section :global(th:first-child *) { flex-direction: row; justify-content: start; }
.badge { margin-inline-start: 0.25rem; }

.difference { display: grid; grid-template-columns: 1fr 3.4rem; gap: 0.5rem; align-items: center; }
.saving { color: var(--saving); }
.loss { color: var(--backup); }
.track { position: relative; height: 0.9rem; min-width: clamp(2.2rem, 100cqw - 42rem, 22rem); }

.bar {
  position: absolute;
  height: 100%;
  border-radius: 2px;
  background: currentColor;
  print-color-adjust: exact;
}

.zero { position: absolute; inset-block: -0.6rem; border-left: 1px solid var(--muted-foreground); }

/* A narrow table keeps only the setting, the start and the difference. */
@container (width < 36rem) {
  section :global(:is(th, td, col):nth-child(n + 3):nth-child(-n + 5)) { display: none; }
  section :global(td.setting) { white-space: normal; }
  .badge { margin: 0; }
}
