header { display: flex; gap: 2px; align-items: center }
h2 { flex: 1; margin: 0; font-size: 1.05rem }

.state { display: flex; flex-wrap: wrap; margin: 0 }
.position { margin-inline-start: auto; color: var(--muted-foreground) }
.tag + .tag { margin-inline-start: 0.75rem }
.tag { white-space: nowrap }
.tag::before { content: ""; display: inline-block; width: 0.6em; height: 0.6em; margin-inline-end: 0.4em; border-radius: 50%; background: var(--state) }
.note { margin: 0.3rem 0 0; font-size: 0.85rem; color: var(--muted-foreground) }

dl { display: block; margin: 0.3rem 0 0; font-variant-numeric: tabular-nums }
dl > div { display: flex; gap: 0.5rem; justify-content: space-between; align-items: baseline }
dt { color: inherit; font-size: inherit; white-space: nowrap }
dd { display: flex; gap: 0.5rem; align-items: baseline; margin: 0; text-align: end }
dd small { font-size: 0.78rem; color: var(--muted-foreground) }
.value { min-width: 5.3rem; font-weight: 600; white-space: nowrap }

.cause { padding-inline-start: 0.9rem; font-size: 0.85rem; line-height: 1.35; color: var(--muted-foreground) }
.cause .value { font-weight: 400 }
