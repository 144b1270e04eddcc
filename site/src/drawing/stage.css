.stage {
  display: flex;
  justify-content: center;
  align-items: end;
  overflow: hidden;
  border: 1px solid var(--border);
  border-radius: var(--radius);
  background: var(--sky);
}

/* The pointer is placed by the drawing's box, so only its width is set, and the height follows. */
#drawing { width: calc(var(--stage-height) * 420 / 520); min-width: 0; overflow: visible }
#drawing { cursor: pointer; user-select: none }

/* A finger scrolls the page until there's something to paint with. */
#drawing.painting { cursor: crosshair; touch-action: none }

.frame { position: relative }
.hint { margin: 0.4rem 0 0; font-size: 0.82rem }

/* Where there's room, the hint is written on the ground. */
@media (width >= 78rem) {
  .hint { position: absolute; inset: auto 0.75rem 0.25rem; pointer-events: none }
}

#drawing:focus { outline: none }
.stage:has(#drawing:focus-visible) { outline: 2px solid var(--ring); outline-offset: 1px }

/* A phone has no room for the gauge, so the drawing takes the whole width. */
@media (width < 34rem) {
  #drawing { width: 100% }
}
