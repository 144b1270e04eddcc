.textures { position: absolute; width: 0; height: 0 }

.masonry.stone { fill: url(#stone) }
.masonry.rubble { fill: url(#rubble) }
.masonry.mortar { fill: url(#mortar) }
.edge { fill: none; stroke: #5c4b30; stroke-width: 0.9; stroke-linecap: square }

.bronze { fill: #b9862f; stroke: #5a3d0e; stroke-width: 0.7; stroke-linejoin: round }
.shine { fill: none; stroke: #f2d58f; stroke-width: 1; stroke-linecap: round }
.clapper, .headstock { fill: #6b4a26 }
.swing, .swing-halo { fill: none; stroke-linecap: round; stroke-linejoin: round }
.swing { stroke: var(--ringing); stroke-width: 1.5 }
.swing-halo { stroke: #fff; stroke-width: 3; opacity: 0.75 }
.bell-number { font: 700 8px var(--font-sans); text-anchor: middle; fill: #2b1c05; stroke: #f2d58f; stroke-width: 1.6; paint-order: stroke }

.changed { fill: var(--repair); opacity: 0.18 }
.changed-edge { fill: none; stroke: var(--repair); stroke-width: 1.3; stroke-dasharray: 3 2 }

.overhang { fill: url(#hatch); stroke: #1c1917; stroke-width: 1.1 }
.bridge { fill: url(#tie); stroke: #1c1917; stroke-width: 1.1 }
