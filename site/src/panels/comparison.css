.designs { display: grid; grid-template-columns: repeat(auto-fit, minmax(14rem, 1fr)); gap: 1rem }

.design { overflow: hidden; border: 1px solid var(--border); border-radius: var(--radius); background: var(--card); break-inside: avoid }
.design.chosen { border-color: var(--primary-text); box-shadow: 0 0 0 1px var(--primary-text) }
.design > :not(.picture) { margin-inline: 0.8rem }

.picture { overflow: hidden; background: var(--sky) }
.thumbnail { --flag-width: 6; display: block; height: 17rem; max-width: 100%; margin-inline: auto; overflow: visible }

header { display: flex; justify-content: space-between; align-items: center; margin-block-start: 0.5rem }
h3 { margin: 0; font-size: 1.1rem; overflow-wrap: anywhere }
.outcome { margin-block: 0 0.5rem; font-weight: 600 }
.design > :global(.caution) { margin: 0 0.8rem 0.5rem }

dl { display: block; margin-block: 0 0.7rem; font-variant-numeric: tabular-nums }
dl > div { display: flex; justify-content: space-between; padding-block: 0.2rem; border-block-start: 1px solid var(--border) }
dl > .long { display: block }
dt { font-size: 0.85rem; color: var(--muted-foreground) }
dd { margin: 0 }

.invitation { display: grid; gap: 1rem; place-content: center; justify-items: center; padding: 2rem; border: 1px dashed var(--input); border-radius: var(--radius); text-align: center; color: var(--muted-foreground) }
.invitation p { max-width: 22rem; margin: 0 }
