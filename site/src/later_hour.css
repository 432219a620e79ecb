.openings { max-height: 50vh; overflow-y: auto }
.openings li { flex-wrap: nowrap }
.openings small { white-space: normal }
.openings button { flex: none }
.jump { display: flex; align-items: center; gap: 0.5rem; white-space: nowrap }
.stack:focus { outline: none }

/* This has its line before the first copy too, so that the buttons don't move under the pointer. */
.copied { min-height: 1lh }
