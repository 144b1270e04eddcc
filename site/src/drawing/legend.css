.legend { display: flex; flex-wrap: wrap; gap: 0.3rem 0.9rem; align-items: center; margin-block-start: 0.5rem }

ul { display: flex; flex-wrap: wrap; gap: 0.1rem 0.7rem; margin: 0; padding: 0; list-style: none; font-size: 0.78rem; color: var(--muted-foreground) }
.bands { flex-basis: 100% }
li { display: flex; gap: 0.3rem; align-items: center; margin: 0 }

i { width: 0.9rem; height: 0.7rem }
b { font-size: 1.1rem; line-height: 1; color: var(--state) }
.line { height: 3px; background: light-dark(var(--thrust), #9dc1ea) }
.band { border-inline: 2px solid var(--core); background: color-mix(in srgb, var(--core) 20%, transparent) }
.swept { border-inline: 1px solid var(--ringing); background: color-mix(in srgb, var(--ringing) 30%, transparent) }
svg { width: 1.2rem; height: 1.2rem }
.mark { height: 4px; background: var(--state) }
.changed { border: 1.5px dashed var(--repair) }
.before { height: 0; border-block-start: 1.5px dashed var(--foreground) }
.hatched { border: 1px solid #1c1917; background: repeating-linear-gradient(135deg, #1c1917 0 1px, #e2cda2 1px 4px) }
.tied { width: 0.9rem; height: 0.9rem; border: 1px solid #1c1917; background: #c28a68; fill: url(#tie) }
