@import "stet/look";

@palette { color: #3558c8; gray: cool; buttons: ink }

:root {
  --background: var(--card);
  --font-size: 14px;
  --panel-radius: 14px;
  --glide: 0.25s ease-out;

  /* Each kind of mass has one color, wherever it's drawn. */
  --hardware: #7c93c9;
  --payload: #2fbfa7;
  --propellant: #f2a33c;

  --good: light-dark(#0a6e5c, #58d9c1);
  --bad: light-dark(#bd2436, #ff8791);
}

@media (prefers-reduced-motion: reduce) {
  :root { --glide: 0s }
}

p, h1, h2 { margin: 0 }
body { background: light-dark(#eff1f6, #07090f) }

.page {
  display: grid;
  grid-template-columns: 18rem minmax(0, 1fr);
  align-items: start;
  gap: 1rem;
  max-width: 100rem;
  margin-inline: auto;
  padding: 0.9rem 1rem 3rem;
  outline: none;
}
.page > .alert { grid-column: 1 / -1 }

@media (max-width: 1100px) {
  .page { grid-template-columns: minmax(0, 1fr); padding-inline: 0.75rem }
}

.kg { font-variant-numeric: tabular-nums; white-space: nowrap }
.grams { color: var(--muted-foreground) }
.negative, .negative .grams { color: var(--bad) }
.note { font-size: 0.82rem; color: var(--muted-foreground) }

.field { display: flex; justify-content: space-between; align-items: center; gap: 0.6rem; font-size: 0.85rem }
.field > :is(.input, select) { flex: none; width: 8.75rem; margin: 0 }
.field input { min-width: 0; text-align: end; font-variant-numeric: tabular-nums }

main { display: grid; grid-template-columns: minmax(0, 1fr); gap: 1rem }

.panel, [role=tabpanel] {
  display: grid;
  grid-template-columns: minmax(0, 1fr);
  align-content: start;
  gap: 0.7rem;
}
.panel {
  padding: 1rem 1.1rem;
  border: 1px solid var(--border);
  border-radius: var(--panel-radius);
  background: var(--card);
}
.panel h2 { font-size: 1.1rem }

.toolbar { display: flex; flex-wrap: wrap; align-items: center; gap: 0.5rem }
.toolbar .end { margin-inline-start: auto }
.toolbar select { width: auto }

/* This names the cursor's row. If its length could wrap the toolbar, a click would move the grid. */
.toolbar .row-name { flex: 1 1 0; overflow: hidden; white-space: nowrap; text-overflow: ellipsis; text-align: end }

@media (max-width: 640px) {
  .toolbar .row-name { text-align: start }
  .toolbar .end { flex: 1 1 10rem; min-width: 0; margin-inline-start: 0 }
  .toolbar .end input { width: 100%; min-width: 0 }
  .field { white-space: nowrap }
  .workbook [role=tablist] { gap: 0.7rem }
}

/* On a phone a phase's four buttons share a line, which has no room for their icons. */
@media (max-width: 480px) {
  .phase-buttons { width: 100%; gap: 0.3rem }
  .phase-buttons button { flex: auto; padding-inline: 0.3rem }
  .phase-buttons svg { display: none }
}

.sheet, .costs { font-size: 0.84rem }
:is(.sheet, .costs) :is(th, td) { padding-inline: 0.45rem }

@media screen {
  .sheet { max-height: max(20rem, 66vh) }
}

/* These cells are worked out, and can't be typed in. */
.sheet td.derived { background-image: linear-gradient(#7c93c914 0 0) }
.sheet .meaning, .sheet:has(.meaning) th:last-child { padding-inline-start: 2rem; color: var(--muted-foreground) }
.sheet tr:has(.total) { --row-background: var(--muted); font-weight: 650 }
.sheet .in-tank { padding-inline-start: 0.8rem; color: var(--muted-foreground) }

/* A grid scrolls all of itself into view when it's pressed, so the second click of a double click
   would land on another row. With these margins it already fills the window, and nothing moves. */
.sheet:active, .sheet:active table { scroll-margin-block: 100vh }
