.controls button, .controls input { min-height: 2.75rem; font-variant-numeric: tabular-nums }
.controls > button { min-width: 12rem; max-width: 100%; font-size: 1rem; overflow-wrap: anywhere; white-space: normal }
.typed { display: flex; flex-flow: row wrap; align-items: center; gap: 0.5rem }
.typed input { width: 8rem }
.typed :global(.field-error) { order: 1 }
.answers { justify-content: end }
.what-if { order: 1; flex-basis: 100%; color: var(--muted-foreground) }

@media (max-width: 40rem) {
  .controls > button { width: 100% }
}
