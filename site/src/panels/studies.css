.example { display: grid; padding-block: 0.35rem; text-align: start }
.example small { color: var(--muted-foreground) }
