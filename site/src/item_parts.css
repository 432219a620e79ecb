.heading { display: grid; min-width: 0; overflow-wrap: anywhere }
.heading strong { font-weight: 600 }
.heading small { color: var(--muted-foreground) }
.heading small :global(svg) { display: inline; width: 0.95em; height: 0.95em; margin-inline-end: 0.3em; vertical-align: -0.12em }
.heading .fixed-start { color: inherit; font-weight: 500 }
.mine { color: var(--primary-text); font-weight: 600 }

/* A note shows two lines until it's pressed. */
details, summary { min-height: 0; margin: 0; padding: 0; border: 0; font-weight: inherit }
summary::after { flex: none }
.note { display: -webkit-box; -webkit-box-orient: vertical; -webkit-line-clamp: 2; overflow: hidden; font-style: italic }
details[open] .note { display: block; white-space: pre-line }

.priority { display: inline-flex; align-items: baseline; gap: 0.4rem; color: var(--muted-foreground); font-size: 0.8125rem }
.bars { display: inline-flex; align-items: baseline; gap: 2px }
.bars i { width: 3px; height: 4px; border-radius: 1px; background: var(--border) }
.bars i:nth-child(2) { height: 7px }
.bars i:nth-child(3) { height: 10px }
.bars i:nth-child(4) { height: 13px }
.bars .lit { background: var(--primary-text) }
