.toolbox { display: flex; flex-direction: column; gap: 0.6rem }
.tools { display: grid; gap: 2px }

h2 { margin: 0 0.5rem 0.1rem; font: 600 0.72rem var(--font-sans); letter-spacing: 0.07em; text-transform: uppercase; color: var(--muted-foreground) }

.tool, .shapes button { border: 1px solid transparent; border-radius: var(--radius); cursor: pointer }
.tool:hover, .shapes button:hover { background: var(--accent) }
.tool[aria-pressed=true], .shapes button[aria-pressed=true] { border-color: var(--primary-text); background: var(--selected) }

.tool { display: flex; justify-content: start; gap: 0.6rem; align-items: center; padding: 0.3rem 0.5rem; line-height: 1.25; text-align: start }
.tool small { display: block; font-size: 0.75rem; color: var(--muted-foreground) }

.picture { display: grid; flex: none; place-items: center; width: 2rem; height: 2rem }
.picture > svg { width: 100%; height: 100%; overflow: visible }
.swatch { stroke: #5c4b30; stroke-width: 0.5 }
.swatch.stone { fill: url(#stone) }
.swatch.rubble { fill: url(#rubble) }
.swatch.mortar { fill: url(#mortar) }
.swatch.opening { fill: light-dark(#dbe7ee, #222b39); stroke: var(--pencil); stroke-dasharray: 2 1.5 }

.shapes { display: grid; grid-template-columns: repeat(4, 1fr); gap: 2px }
.shapes button { display: grid; gap: 2px; justify-items: center; padding: 0.35rem 0; font-size: 0.75rem }

.steps { display: flex; gap: 2px }
.steps button { flex: 1 }

@media (width < 78rem) {
  .toolbox { flex-flow: row wrap; gap: 0.25rem 0.75rem; align-items: center }
  .tools { display: flex }
  h2, .tool small { display: none }
  .tool { flex-direction: column; gap: 1px; padding: 0.25rem 0.4rem; font-size: 0.75rem; white-space: nowrap }
  .picture { width: 1.5rem; height: 1.5rem }
  .shapes button { padding-inline: 0.3rem }
}

@media (width < 30rem) {
  .toolbox { column-gap: 2px; justify-content: space-between }
}
