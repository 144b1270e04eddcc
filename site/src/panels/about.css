.notes { display: grid; grid-template-columns: repeat(var(--across, 1), 1fr); gap: 1rem 2rem }
.notes > div { break-inside: avoid }

h3 { margin: 0; font-size: 1.05rem }
p, ul { margin: 0.5rem 0 0 }
ul { padding: 0; list-style: none }
li + li { margin-block-start: 0.3rem }

@media (width >= 40rem) { .notes { --across: 2 } }
@media (width >= 78rem) { .notes { --across: 3 } }
