.snapshot {
  display: flex;
  flex-wrap: wrap;
  gap: 0.7rem 2rem;
  justify-content: center;
  align-content: space-between;
  align-items: center;
}

.snapshot :global(> svg) { flex: 0 1 14rem; }
.figures { flex: 1 1 13rem; }
button { flex-basis: 100%; }

h3 {
  display: flex;
  gap: 0.5rem;
  justify-content: space-between;
  align-items: center;
  margin: 0 0 0.5rem;
  font: 600 1.15rem var(--font-sans);
  white-space: nowrap;
}

h3 span { display: flex; gap: 0.35rem; align-items: center; font-size: 0.8rem; font-weight: 500; }

dl { display: grid; gap: 0.3rem; margin: 0; font-size: 0.85rem; }
dl div { display: flex; gap: 0.5rem; justify-content: space-between; white-space: nowrap; }
dt { font: inherit; color: var(--muted-foreground); }
dd { margin: 0; font: inherit; font-variant-numeric: tabular-nums; }
