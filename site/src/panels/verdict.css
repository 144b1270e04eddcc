h2 { font-size: 1.3rem; line-height: 1.2 }
.headline { display: flex; gap: 0.4em; align-items: center }
.headline :global(svg) { flex: none; color: var(--state) }

/* Two lines' room keeps the sliders below from moving as the words change. */
p { margin: 0.35rem 0 0; min-height: 2lh; color: var(--muted-foreground) }

.caution { display: flex; gap: 0.5em; min-height: 0; font-weight: 600; color: var(--foreground) }
.caution :global(svg) { flex: none; margin-block-start: 0.2em }

/* The wind's caution comes and goes as a slider is dragged, so its room is kept too. */
.verdict:has(.sum):not(:has(.wind)) [role=status] { padding-block-end: calc(2lh + 0.35rem) }

.sum { display: flex; justify-content: space-between; margin: 0.6rem 0 0 }
.sum > div { position: relative; display: block }
.sum dt { font-size: 0.8rem; color: var(--muted-foreground) }
.sum dd { margin: 0; font-size: 1.05rem; font-variant-numeric: tabular-nums }
.sum > div + div::before { content: "+"; position: absolute; inset: auto auto 0.1rem -2rem; color: var(--muted-foreground) }
.sum > div:last-child::before { content: "=" }
.sum > div:last-child dd { font-weight: 600 }

button { margin-block-start: 0.6rem }
