.bar { display: flex; gap: 0.5rem; align-items: center; margin-block-end: 0.4rem }
.bar :global([role=tablist]) { flex: 1; min-width: 0; margin: 0; overflow-x: auto }
.bar :global([role=tab]) { white-space: nowrap }
.bar > button { flex: none }

.repair { display: flex; gap: 0.25rem }
.repair input { flex: 1; width: 6rem }
