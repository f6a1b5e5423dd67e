.change {
  display: grid;
  gap: 0.35rem;
  padding-inline-start: 0.7rem;
  border-inline-start: 2px solid var(--rule);
}

.when { display: grid; grid-template-columns: 1fr 6.6rem auto; gap: 0.25rem; align-items: center; }
.time { min-height: 1.9rem; padding-block: 0; }
.add { display: grid; gap: 0.25rem; justify-items: start; }
