ul { margin: 0; padding: 0; list-style: none }
.dropped li { display: grid; grid-template-columns: minmax(0, 1fr) auto; gap: 0.25rem 0.5rem; padding: 0.75rem 0; border-top: 1px solid var(--border) }
.dropped li:last-child { padding-bottom: 0 }
.dropped .row { grid-column: 1 / -1 }
.dropped:empty { display: none }
