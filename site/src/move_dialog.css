.openings { max-height: 50vh; overflow-y: auto }
.openings li { flex-wrap: nowrap }
.openings button { flex: none }
.jump { display: flex; align-items: center; gap: 0.5rem; white-space: nowrap }
.stack:focus { outline: none }
