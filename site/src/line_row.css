.line {
  display: grid;
  grid-template-columns: 4.75rem minmax(0, 1fr) auto 3.25rem var(--actions-width, 2rem);
  align-items: center;
  gap: 0 0.75rem;
  width: 100%;
  min-height: 3.25rem;
  padding: 0.5rem 0.5rem 0.5rem 2rem;
  border-bottom: 1px solid var(--border);
}

time, .length { font-variant-numeric: tabular-nums; font-weight: 600 }
.length { text-align: end }
.fixture { color: var(--muted-foreground); font-weight: 500 }
.marks { display: flex; align-items: center; gap: 0.75rem }
.marks :global(.priority) { width: 5.25rem }
.aired { background: color-mix(in srgb, var(--muted) 55%, transparent); color: var(--muted-foreground) }
.playing { background: color-mix(in srgb, var(--on-air) 9%, transparent); box-shadow: inset 4px 0 var(--on-air) }
.actions { display: flex; flex-wrap: wrap; justify-content: end }
.next-news { min-height: 2.75rem; border: 0; background: var(--muted) }

@media (max-width: 40rem) {
  .line { grid-template-columns: 4rem minmax(0, 1fr) auto 2rem; column-gap: 0.4rem; padding-inline: 1.9rem 0.25rem }
  time, .length { font-size: 0.875rem }
  .marks { grid-area: 2 / 2 / auto / -1; flex-wrap: wrap; row-gap: 0.25rem }
  .next-news strong { grid-column: 2 / -1 }
}
