h2 { font-size: 1.3rem; line-height: 1.2 }
.headline { display: flex; gap: 0.4em; align-items: center }
.headline :global(svg) { flex: none; color: var(--state) }

/* Two lines' room keeps the sliders below from moving as the words change. */
p { margin: 0.35rem 0 0; min-height: 2lh; color: var(--muted-foreground) }

.caution { display: flex; gap: 0.5em; min-height: 0; font-weight: 600; color: var(--foreground) }
.caution :global(svg) { flex: none; margin-block-start: 0.2em }

/* The lines about the wind and the bells come and go as a slider is dragged, and the words above
   them wrap differently. So room is kept for all of them together, on top of any overhang's
   or bridge's. */
.verdict { container-type: inline-size }
[role=status] { --headline: calc(1.3rem * 1.2); --lines: 7; --gaps: calc(0.65rem + 2 * 0.35rem); --overhangs: 0rem; --bridges: 0rem }
[role=status]:has(.overhangs) { --overhangs: calc(2lh + 0.35rem) }
[role=status]:has(.bridges) { --bridges: calc(3lh + 0.35rem) }
.verdict:has(.sum) [role=status] { min-height: calc(var(--headline) + var(--lines) * 1lh + var(--gaps) + var(--overhangs) + var(--bridges)) }

@container (width < 22.5rem) { [role=status] { --lines: 8 } }
@container (width < 21rem) {
  [role=status] { --headline: calc(2 * 1.3rem * 1.2); --lines: 9 }
  [role=status]:has(.overhangs) { --overhangs: calc(3lh + 0.35rem) }
}

.sum { display: flex; justify-content: space-between; margin: 0.6rem 0 0 }
.sum > div { position: relative; display: block }
.sum dt { font-size: 0.8rem; color: var(--muted-foreground) }
.sum dd { margin: 0; font-size: 1.05rem; font-variant-numeric: tabular-nums }
.sum > div + div::before { content: "+"; position: absolute; inset: auto auto 0.1rem -2rem; color: var(--muted-foreground) }
.sum > div:last-child::before { content: "=" }
.sum > div:last-child dd { font-weight: 600 }

button { margin-block-start: 0.6rem }
