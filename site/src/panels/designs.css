.bar { display: flex; gap: 0.5rem; align-items: center; margin-block-end: 0.4rem }
.bar :global([role=tablist]) { flex: 1; min-width: 0; margin: 0; overflow-x: auto }
.bar :global([role=tab]) { white-space: nowrap }
.bar > button { flex: none }

.repair { display: flex; gap: 0.25rem }
.name { flex: 1; width: 6rem }

@media (width < 34rem) {
  .bar :global([role=tablist]) { flex-wrap: wrap; row-gap: 0 }
  .bar > button span { position: absolute; clip-path: inset(50%); width: 1px; overflow: hidden }
}
