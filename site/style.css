@import "stet/look";

@palette { color: #5b7fe0; gray: cool }

/* Each color means one thing, wherever it's used. The screen is dark, and takes the second of each
   pair. The first is for a light background: paper, or high contrast that's light. */
:root {
  --indoor: light-dark(#a86a00, #ffd37a);
  --pump: light-dark(#16799c, #35a3d4);
  --backup: light-dark(#c93c17, #ff8160);
  --steady: light-dark(#555f75, #e3e8f5);
  --saving: light-dark(#17794a, #6fe0a5);
  --cold: light-dark(#3d55c4, #a9bcff);
  --setting: light-dark(#7a45c9, #b28cf5);
  --price: light-dark(#b83280, #f58fc6);
  --idle: light-dark(#d8dce6, #39425e);
  --rule: light-dark(#0000001f, #ffffff17);
  --panel: light-dark(#fff, #141b31);
  --background: light-dark(#fff, #0b1020);
  --card: var(--panel);
  --secondary: light-dark(#e9ecf4, #222a46);
  --muted: light-dark(#f1f3f8, #1d2540);
  --popover: var(--panel);
  --radius: 0.6rem;
  --font-heading: "Iowan Old Style", "Palatino Linotype", Palatino, Charter, Georgia, serif;
}

/* High contrast may be light or dark, and the colors follow it. Each has to stand out from the
   background, and "Holding steady" from the heaters that it's drawn over. */
@media (forced-colors: active) {
  :root {
    --pump: light-dark(#16799c, #2589b8);
    --backup: light-dark(#c93c17, #e5552f);
    --steady: CanvasText;
    --idle: light-dark(#8c8c8c, #666);
    --rule: var(--idle);
    --panel: Canvas;
  }

  :root, .page { color-scheme: light dark; }
}

.page { max-width: 92rem; margin-inline: auto; padding: 1.1rem clamp(0.75rem, 2vw, 2rem) 3rem; }

h1, h2 { margin: 0; font-family: var(--font-heading); }
.input, select, .segmented { background-color: var(--panel); }

.masthead { display: flex; gap: 0.9rem; align-items: center; padding-bottom: 0.8rem; }
.masthead > svg { flex: none; width: 2.1rem; height: 2.1rem; color: var(--indoor); }
.masthead hgroup { flex: 1; }
.masthead h1 { font-size: 1.35rem; }

@media (width < 40rem) {
  .masthead { flex-wrap: wrap; gap: 0.6rem; }
  .masthead > svg { display: none; }
  .masthead hgroup { flex-basis: 100%; }
}

main {
  display: grid;
  grid-template-columns: minmax(0, 1fr);
  gap: 1.25rem 2rem;
  margin-top: 1.25rem;
}

@media screen and (width >= 64rem) {
  main { grid-template-columns: 19.5rem minmax(0, 1fr); }
  .page .stacked-only { display: none; }
}

#results {
  display: grid;
  grid-template-columns: minmax(0, 1fr);
  gap: 1.25rem;
  align-content: start;
}

.answers, .timeline { display: grid; grid-template-columns: minmax(0, 1fr); gap: 1rem 2rem; }

@media (width >= 78rem) {
  .answers { grid-template-columns: minmax(0, 1fr) 26rem; }
  .timeline { grid-template-columns: minmax(0, 1fr) 14rem; gap: 1.25rem; }
}

.reasons {
  display: grid;
  grid-template-columns: repeat(auto-fit, minmax(min(22rem, 100%), 1fr));
  gap: 1.25rem;
}

.panel {
  --background: var(--panel);
  display: grid;
  grid-template-columns: minmax(0, 1fr);
  gap: 0.9rem;
  align-content: start;
  padding: clamp(0.8rem, 1.6vw, 1.3rem);
  border: 1px solid var(--rule);
  border-radius: 1rem;
  background: var(--panel);
}

@media print {
  /* A grid doesn't make room for what a page break adds inside it, such as a table's second header,
     so what follows would be covered. */
  #results, .reasons, .panel:has(table) { display: block; }
  #results > * + *, .reasons > * + * { margin-top: 1.25rem; }
  .panel:has(table) > * + * { margin-top: 0.9rem; }

  /* A panel or a group of fields that's taller than the sheet breaks between its parts. */
  .panel, .chart, .snapshot, .pinned, fieldset, .field { break-inside: avoid; }
}

/* A chart's shape and its key in the legend take their color from the same class. */
.indoor { --paint: var(--indoor); }
.steady { --paint: var(--steady); }
.thermostat { --paint: var(--setting); }
.mode-off { --paint: var(--idle); }
.mode-pump { --paint: var(--pump); }
.mode-backup { --paint: var(--backup); }

.mode-pump_and_backup {
  --paint: repeating-linear-gradient(135deg, var(--backup) 0 5px, var(--pump) 5px 7px);
}

path.line { fill: none; stroke: var(--paint); stroke-width: 2.5; }
path.dashed { fill: none; stroke: var(--paint); stroke-width: 1.5; stroke-dasharray: 5 4; }
path.area { fill: var(--paint); }

/* A square of that color, before the words that name it. */
.swatch::before {
  content: "";
  width: 0.75rem;
  height: 0.75rem;
  border-radius: 3px;
  background: var(--paint);
}

/* These marks are nothing but a background, which a browser drops on paper and in high contrast. */
.keeps-color, .swatch::before { print-color-adjust: exact; forced-color-adjust: none; }

@media (forced-colors: active) {
  path.dashed { stroke-width: 2.5; }

  /* The heaters' colors are about as bright as each other here, so their stripes are set apart. */
  .mode-pump_and_backup {
    --paint: repeating-linear-gradient(
      135deg, var(--backup) 0 4px, Canvas 4px 5px, var(--pump) 5px 8px, Canvas 8px 9px
    );
  }
}
