.core { fill: var(--core); opacity: 0.12 }
.core-limits { stroke: var(--core); stroke-width: 1.2 }

.flag { fill: none; stroke: var(--state); stroke-width: var(--flag-width, 2.8) }
.crush { fill: none; stroke: var(--crushing); stroke-width: 2; stroke-linecap: round }

.sweep { fill: none; stroke: var(--ringing); stroke-width: 1; stroke-linejoin: round }
.sweep.tinted { fill: var(--ringing); fill-opacity: 0.22 }
.own-sweep { stroke: var(--ringing); stroke-width: 1.2 }

.halo, .thrust { fill: none; stroke-linejoin: round; stroke-linecap: round }
.halo { stroke: #fff; stroke-width: 4.5; opacity: 0.75 }
.thrust { stroke: var(--thrust); stroke-width: 2 }
.crossing { fill: var(--state); stroke: var(--thrust); stroke-width: 0.8 }
.crossing.closed { fill: var(--thrust) }
.own { fill: #fff; stroke: var(--state); stroke-width: 1.3 }
