/* This shrinks in step with the drawing, so that each bar stays level with its joint. */
#gauge { position: relative; width: calc(var(--stage-height) * 104 / 520); min-width: 0; cursor: pointer; user-select: none }

.bar { fill: var(--state); opacity: 0.8 }
.bar.inspected { stroke: var(--foreground); stroke-width: 1; opacity: 1 }
.before { fill: none; stroke: var(--foreground); stroke-width: 0.8; stroke-dasharray: 2 1.5 }
.limit { stroke: var(--pencil); stroke-width: 0.7 }
text { font-size: 9px; fill: var(--pencil) }

@media (width < 34rem) {
  #gauge { display: none }
}
