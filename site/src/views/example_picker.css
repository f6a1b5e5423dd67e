.examples {
  display: flex;
  flex-wrap: wrap;
  gap: 0.4rem 1rem;
  align-items: center;
  padding-block: 0.65rem;
  border-block: 1px solid var(--rule);
}

.choices { display: flex; flex-wrap: wrap; gap: 0.4rem; }
button { border-radius: 1rem; }
button[aria-pressed="true"] { color: var(--background); background: var(--indoor); }
.lesson { flex: 1 1 28rem; }
