.diagram { display: block; width: 100%; max-width: 28rem; margin-inline: auto }

text { font-size: 10px; text-anchor: middle; fill: var(--muted-foreground) }

.core { fill: var(--core); fill-opacity: 0.2; stroke: var(--core); stroke-width: 0.8 }
.core-label { fill: var(--success) }

.contact { stroke: #5c4b30; stroke-width: 0.7 }
.contact.stone { fill: #e2cda2 }
.contact.rubble { fill: #a9a295 }
.contact.mortar { fill: #c28a68 }

.pressure { fill: light-dark(#7fa5cc, #4f7cab); stroke: var(--card); stroke-width: 0.6 }
.pressure.crushing { fill: var(--state) }
.gap { stroke: var(--state); stroke-width: 4 }
.arrow { fill: var(--state); stroke: var(--foreground); stroke-width: 0.8; stroke-linejoin: round }
