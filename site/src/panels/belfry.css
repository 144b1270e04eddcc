.line { display: flex; gap: 0.4rem; align-items: center; margin: 0; padding-block: 2px }
.line > :first-child { flex: none; width: 4.2rem }
.line > button { margin-inline-start: auto }
small { color: var(--muted-foreground); line-height: 1.1 }

.name { line-height: 1.1 }
.name small { display: block; font-size: 0.72rem }

.figure, select { min-height: 0; height: 30px; padding-block: 0; font-variant-numeric: tabular-nums }
.figure { flex: none; width: 5.4rem; padding-inline: 0.5rem 0.25rem }
select { flex: 0 1 7.2rem; min-width: 0 }

@media (width < 26rem) {
  .line > :first-child { width: 3.7rem }
  .figure { width: 4.6rem }
}

ul { margin: 0; padding: 0; list-style: none }

/* Half a row shows that there are more. */
@media screen {
  ul { max-height: calc(6.5 * 34px); overflow-y: auto }
}
