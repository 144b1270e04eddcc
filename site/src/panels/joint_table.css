.joints { margin: 0.75rem 0; padding-inline: 1rem; border: 1px solid var(--border); border-radius: var(--radius); background: var(--background); font-variant-numeric: tabular-nums }

@media screen {
  .joints { max-height: 32rem }
}
