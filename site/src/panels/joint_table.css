.joints { margin-block-start: 0.75rem; font-variant-numeric: tabular-nums }

@media screen {
  .joints { max-height: 32rem }
}
