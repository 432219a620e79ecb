.studio {
  display: grid;
  gap: 1rem;
  margin-block: 1.25rem;
  padding: 1.25rem 1.5rem;
  border: 1px solid var(--border);
  border-radius: calc(var(--radius) * 1.5);
  background: linear-gradient(120deg, #1b2135, #0f1320);
  color: var(--foreground);
}

.studio h2, .studio p { max-width: none; margin: 0 }
.now { display: flex; flex-wrap: wrap; align-items: center; gap: 1rem 2rem }
.what { display: grid; flex: 1 1 16rem; justify-items: start; gap: 0.4rem; min-width: 0; overflow-wrap: anywhere }
h2 { font-size: 1.6rem; line-height: 1.2 }

dl { display: flex; gap: 2.25rem; margin: 0 }
dt { color: var(--muted-foreground); font-size: 0.75rem; letter-spacing: 0.08em; text-transform: uppercase }
dd { margin: 0; font-size: 3rem; font-variant-numeric: tabular-nums; font-weight: 600; line-height: 1.1 }

/* A fixed item's countdown keeps its size, whatever its title. */
.fixed { width: 8.5rem }
.fixed dt { overflow: hidden; text-overflow: ellipsis; white-space: nowrap }

.cue { padding: 0.6rem 0.9rem; border-radius: var(--radius); background: #ffffff12; font-size: 1.05rem; overflow-wrap: anywhere; white-space: pre-line }
.track { height: 6px; border-radius: 3px; background: #ffffff22; overflow: hidden }
.track div { height: 100%; background: var(--on-air) }
.overrunning .track div { background: var(--shortened) }
.overrun, .overrunning dl > :first-child > * { color: var(--shortened) }

@media (max-width: 40rem) {
  .studio { padding: 1rem }
  dd { font-size: 2.4rem }
  dl:has(.fixed) { display: grid; grid-template-columns: repeat(3, minmax(0, 1fr)); align-items: end; gap: 0.5rem; width: 100% }
  dl:has(.fixed) dd { font-size: 1.9rem }
  .fixed { width: auto }
}

@media print {
  .studio { display: none }
}
