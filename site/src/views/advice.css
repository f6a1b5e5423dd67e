.advice {
  gap: 0.55rem;
  padding-block: 0.9rem;
  border-color: color-mix(in srgb, var(--saving) 35%, transparent);
}

h2 { display: flex; gap: 0.5rem; align-items: center; font-size: 1.05rem; }
h2 :global(svg) { color: var(--saving); }

.summary {
  display: flex;
  flex-wrap: wrap;
  gap: 0.5rem 1rem;
  justify-content: space-between;
  align-items: end;
}

dl { display: flex; gap: 1.2rem; margin: 0; }
dt { font-size: 0.8rem; font-weight: 400; color: var(--muted-foreground); }

dd {
  margin: 0;
  font-size: 1.3rem;
  font-weight: 600;
  line-height: 1.25;
  color: var(--foreground);
  white-space: nowrap;
}

.saving { color: var(--saving); }
.latest, .idea { margin: 0; font-size: 0.85rem; }
