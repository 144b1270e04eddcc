.grid { fill: url(#grid); stroke: var(--pencil); stroke-width: 0.5; opacity: 0.22 }

.loose { fill: #d92b3a; opacity: 0.6 }
.loose-edge { fill: none; stroke: #d92b3a; stroke-width: 2; stroke-linecap: square }

.cursor, .reach { fill: none; stroke: light-dark(#0b57d0, #5ea2ff); stroke-width: 1.5; stroke-linecap: square }
.cursor { fill: light-dark(#0b57d0, #5ea2ff); fill-opacity: 0.35 }

/* Until it has been moved, the cursor is only shown to someone who's using the keys. */
:global(#drawing:not(:focus-visible)) .waiting { visibility: hidden }

.inspected { fill: var(--pencil) }
.inspected .rule { stroke: var(--pencil); stroke-width: 0.7; stroke-dasharray: 3 2 }
