h2 { font-size: 1.3rem; line-height: 1.2 }
.headline { display: flex; gap: 0.4em; align-items: center }
.headline :global(svg) { flex: none; color: var(--state) }

/* Two lines' room keeps the sliders below from moving as the words change. */
p { margin: 0.35rem 0 0; min-height: 2lh; color: var(--muted-foreground) }

.caution { display: flex; gap: 0.5em; min-height: 0; font-weight: 600; color: var(--foreground) }
.caution :global(svg) { flex: none; margin-block-start: 0.2em }

/* The sliders are under the verdict, and mustn't move while one is dragged. But a drag changes the
   headline and the explanation, and brings and takes away the lines about the wind and the bells. So
   the verdict always has room for all four at their longest.

   Each count is the lines that one sentence of wording/sentences.stet wraps to, and is named after
   it. If you reword one, count again at each width below, and run the tests called "the sliders
   stay where they are" in silence.tests. */
.verdict { container-type: inline-size }

[role=status] {
  --headline: 1;
  --explanation: 2; /* A tipping tower's can take 3, but never has the wind's caution too. */
  --wind-caution: 2;
  --silence-line: 3; /* With its sentences about the wind. */

  /* No slider changes these two, so they have room only while they're there. */
  --overhang-caution: 2;
  --bridge-caution: 3;
  --overhang-room: 0rem;
  --bridge-room: 0rem;
}

/* A laptop's narrower column has a line to spare. */
@container (width < 22.5rem) { [role=status] { --explanation: 3 } }

/* A phone. */
@container (width < 21rem) { [role=status] { --headline: 2; --silence-line: 4; --overhang-caution: 3 } }

[role=status]:has(.overhangs) { --overhang-room: calc(var(--overhang-caution) * 1lh + 0.35rem) }
[role=status]:has(.bridges) { --bridge-room: calc(var(--bridge-caution) * 1lh + 0.35rem) }

/* The gaps are the margin under the headline, and those over the two lines that come and go. */
.verdict:has(.sum) [role=status] {
  --lines: calc(var(--explanation) + var(--wind-caution) + var(--silence-line));
  --gaps: calc(0.65rem + 2 * 0.35rem);
  min-height: calc(var(--headline) * 1.3rem * 1.2 + var(--lines) * 1lh + var(--gaps) + var(--overhang-room) + var(--bridge-room));
}

.sum { display: flex; justify-content: space-between; margin: 0.6rem 0 0 }
.sum > div { position: relative; display: block }
.sum dt { font-size: 0.8rem; color: var(--muted-foreground) }
.sum dd { margin: 0; font-size: 1.05rem; font-variant-numeric: tabular-nums }
.sum > div + div::before { content: "+"; position: absolute; inset: auto auto 0.1rem -2rem; color: var(--muted-foreground) }
.sum > div:last-child::before { content: "=" }
.sum > div:last-child dd { font-weight: 600 }

button { margin-block-start: 0.6rem }
