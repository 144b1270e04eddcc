.example { display: grid; text-align: start }
.example small { color: var(--muted-foreground) }
