aside {
  display: grid;
  grid-template-columns: repeat(auto-fill, minmax(min(17rem, 100%), 1fr));
  gap: 1.4rem 2rem;
  align-content: start;
  order: 1;
}

/* Beside the results the form scrolls by itself, so that the charts stay in sight as it's changed. */
@media screen and (width >= 64rem) {
  aside {
    order: 0;
    position: sticky;
    top: 0;
    max-height: 100dvh;
    padding: 0.25rem 0.9rem 2rem 0.25rem;
    overflow-y: auto;
    scrollbar-width: thin;
  }
}

fieldset { display: grid; gap: 0.55rem; align-content: start; min-width: 0; padding: 0; border: 0; }

legend {
  display: flex;
  gap: 0.5rem;
  align-items: center;
  margin-bottom: 0.5rem;
  font: 600 1.1rem var(--font-heading);
}

legend :global(svg) { color: var(--primary-text); }
fieldset p { font-size: 0.85rem; }
.choice small { display: block; padding-inline-start: 1.6rem; }
.times { display: grid; grid-template-columns: 1fr 1fr; gap: 0.75rem; }
