.earth { fill: var(--earth) }
.turf { stroke: var(--turf); stroke-width: 2.5 }

.scale path { stroke: var(--pencil); stroke-width: 0.6 }
.scale text { fill: var(--pencil); font-size: 9px }
.person { fill: var(--pencil); opacity: 0.7 }

.breeze path { fill: none; stroke: light-dark(#5b8db3, #7fa9cc); stroke-width: 1.1; opacity: 0.8; stroke-linecap: round; stroke-linejoin: round }
