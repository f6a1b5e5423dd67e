@import "stet/look";

@palette { color: #5b7fe0 }

/* Each color means one thing, wherever it's used. The first of each pair is for paper. */
:root {
  --indoor: light-dark(#a86a00, #ffd37a);
  --pump: light-dark(#16799c, #4fc3e8);
  --backup: light-dark(#c93c17, #ff8160);
  --steady: light-dark(#555f75, #c3cbe0);
  --saving: light-dark(#17794a, #6fe0a5);
  --cold: light-dark(#3d55c4, #a9bcff);
  --idle: light-dark(#d8dce6, #39425e);
  --rule: light-dark(#0000001f, #ffffff17);
  --panel: light-dark(#fff, #141b31);
  --radius: 0.6rem;
  --font-heading: "Iowan Old Style", "Palatino Linotype", Palatino, Charter, Georgia, serif;
}

body { background: light-dark(#fff, #0b1020); }

.page { max-width: 92rem; margin-inline: auto; padding: 1.1rem clamp(0.75rem, 2vw, 2rem) 3rem; background: none; }

.masthead { display: flex; gap: 0.9rem; align-items: center; padding-bottom: 1rem; border-bottom: 1px solid var(--rule); }
.masthead > svg { flex: none; width: 2.1rem; height: 2.1rem; color: var(--indoor); }
.masthead hgroup { flex: 1; }
.masthead h1 { font-size: 1.35rem; }

main { display: grid; grid-template-columns: minmax(0, 1fr); gap: 1.25rem 2rem; margin-top: 1.25rem; }

@media (width >= 64rem) {
  main { grid-template-columns: 19.5rem minmax(0, 1fr); }
}

.results { display: grid; grid-template-columns: minmax(0, 1fr); gap: 1.25rem; align-content: start; }

.panel {
  display: grid;
  grid-template-columns: minmax(0, 1fr);
  gap: 0.9rem;
  align-content: start;
  padding: clamp(0.8rem, 1.6vw, 1.3rem);
  border: 1px solid var(--rule);
  border-radius: 1rem;
  background: var(--panel);
}
