@import "stet/look";

@palette { color: #1f5c4a; gray: warm }

:root {
  --font-size: 14px;
  --font-heading: "Iowan Old Style", "Palatino Linotype", Palatino, Georgia, "Liberation Serif", serif;
  --radius: 8px;

  --paper: light-dark(#f6f2e9, #161815);
  --panel: light-dark(#fffefb, #20231f);
  --rule: light-dark(#e3dccb, #363a33);

  /* Each color keeps one meaning all over the page. */
  --suits: light-dark(#27735c, #62bd9f);
  --inferred: light-dark(#6b4bb0, #b9a2f0);
  --compromise: light-dark(#96600a, #e6b45c);
  --asking: light-dark(#b8432a, #f08d74);
}

:root:has(:modal) { overflow: hidden }
body { background: var(--paper) }
h1, h2, h3, p { margin: 0 }
h1, h2, h3 { font-family: var(--font-heading); letter-spacing: 0 }

.masthead {
  display: flex;
  flex-wrap: wrap;
  align-items: baseline;
  gap: .2rem 1.25rem;
  padding: .8rem max(1.25rem, 50% - 700px + 1.25rem);
  background: #17392f;
  color: #f6f2e9;
}

.masthead h1 { color: inherit; font-size: 1.5rem }
.masthead h1 svg { margin-inline-end: .5rem; color: #e9c477 }
.masthead p { color: #c3d3ca }

.desk {
  display: grid;
  grid-template-columns: 280px minmax(0, 1fr) 270px;
  align-items: start;
  gap: 1.25rem;
  max-width: 1400px;
  margin: 0 auto;
  padding: 1.25rem;
}

.results, .lists { display: grid; grid-template-columns: minmax(0, 1fr); gap: 1rem }

.panel {
  padding: 1rem 1.15rem;
  border: 1px solid var(--rule);
  border-radius: 12px;
  background: var(--panel);
}

/* The house and the diary stay in sight while the lists scroll, where there's room for them. */
@media (width >= 1140px) {
  .house, .diary { position: sticky; top: 1.25rem; max-height: calc(100dvh - 2.5rem); overflow-y: auto }
}

@media (800px <= width < 1140px) {
  .desk { grid-template: auto 1fr / 280px minmax(0, 1fr) }
  .results { grid-area: 1 / 2 / 3 }
  .diary { position: sticky; top: 1.25rem }
}

@media (width < 800px) {
  .desk { grid-template-columns: minmax(0, 1fr); padding: .75rem; gap: .75rem }

  /* The diary goes above the long lists, where it can be found. */
  .results { display: contents }
  .lists { order: 1 }
}
