@import "stet/look";

@palette { color: #1f4e79; gray: warm }

:root {
  --font-size: 14px;
  --font-heading: "Iowan Old Style", "Palatino Linotype", Palatino, Georgia, "Liberation Serif", serif;
  --radius: 8px;

  --paper: light-dark(#faf7f0, #191816);
  --sky: linear-gradient(light-dark(#d3e2ec, #16202e), light-dark(#f7f1e3, #2e3440));
  --earth: light-dark(#cdbfa2, #35302a);
  --turf: light-dark(#7d8f5b, #66774a);
  --pencil: light-dark(#55606b, #a7b2bf);

  /* These are drawn over masonry, which is the same in the dark. */
  --thrust: #14365c;
  --core: #07806f;
  --repair: #2f7de1;
  --crushing: #9127b5;
  --ringing: #b0205f;

  --stage-height: clamp(30rem, 100dvh - 11.5rem, 62rem);
}

/* Anything that has a joint's state as a class can be coloured by it. */
.closed { --state: #1f9583 }
.opening { --state: #e8820c }
.outside { --state: #d92b3a }
.crushing { --state: light-dark(#9127b5, #c874e6) }

:root, body { background: var(--paper) }

.page { max-width: 100rem; margin-inline: auto; padding: 0.75rem 1.25rem 3rem }

.masthead { display: flex; flex-wrap: wrap; gap: 0.5rem 1rem; align-items: center; justify-content: space-between; margin-block-end: 0.75rem }
.masthead h1 { font-size: 1.75rem; line-height: 1.15 }
.masthead p { margin: 0; color: var(--muted-foreground) }
main > .alert { margin-block: 0 0.75rem }

.workbench { display: grid; grid-template-columns: 11.5rem minmax(0, 1fr) 25rem; gap: 1rem; align-items: start }

.readout { border: 1px solid var(--border); border-radius: var(--radius); background: var(--card) }
.readout > section { padding: 0.8rem 1rem }
.readout > section + section { border-block-start: 1px solid var(--border) }
.board [role=tabpanel] { margin: 0; padding: 0 }

.chapter { margin-block-start: 2.5rem }
.chapter > hgroup { margin-block-end: 0.9rem }
.chapter h2 { font: 700 1.5rem var(--font-heading) }
.chapter > hgroup p { margin: 0.2rem 0 0; color: var(--muted-foreground) }

/* With less room, the tools go in a bar over the drawing. */
@media (width < 78rem) {
  :root { --stage-height: clamp(30rem, 100dvh - 16rem, 62rem) }
  .workbench { grid-template-columns: minmax(0, 1fr) 24rem; row-gap: 0.5rem }
  .workbench > .toolbox { grid-column: 1 / -1 }
}

@media (width < 56rem) {
  .page { padding-inline: 0.6rem }
  .masthead { gap: 0.1rem; margin-block-end: 0.25rem }
  .masthead h1 { font-size: 1.5rem }
  .workbench { grid-template-columns: minmax(0, 1fr) }
}

/* On paper, the page is a handout for the committee. */
@media print {
  :root { --stage-height: 30rem; print-color-adjust: exact }
  .page :is(.toolbox, .masthead .row, .hint, .segmented, button.ghost, .chapter > button) { display: none }
  .chapter:has(> [aria-expanded=false]) { display: none }
  .workbench { grid-template-columns: minmax(0, 1fr) }
  .readout { display: grid; grid-template-columns: 1fr 1fr; break-inside: avoid }
  .readout > .inspector { grid-area: 1 / 2 / 4; border: 0 }
}
