.meter { padding: 0.4rem 0.3rem 0 3.3rem; }
.meter :global(#meter) { height: 9rem; }
.behind { fill: var(--backup); opacity: 0.35; }
.ahead { fill: var(--cold); opacity: 0.25; }

.ends {
  display: flex;
  justify-content: space-between;
  margin-top: 0.3rem;
  font-size: 0.75rem;
  color: var(--muted-foreground);
}

dl { display: grid; gap: 0.3rem; margin: 0; }
dl div { display: flex; gap: 1rem; justify-content: space-between; }
dt, dd { margin: 0; font: inherit; color: inherit; }
dd { font-variant-numeric: tabular-nums; }
.part { padding-inline-start: 1rem; color: var(--muted-foreground); }
.total { padding-top: 0.35rem; border-top: 1px solid var(--rule); font-weight: 600; }

.strip { margin-top: 0.6rem; }
section { --row-background: var(--panel); }
section :global(:is(th, td)) { padding: 0.3rem 0.3rem; height: auto; }
section :global(td.times) { white-space: normal; }
