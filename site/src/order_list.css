ul { margin: 0; padding: 0; list-style: none }
.order { border: 1px solid var(--border); border-radius: var(--radius); background: var(--card); overflow: hidden }

/* A logged item has the presenter's pencil beside its menu, or above it on a phone. */
.correctable { --actions-width: 4rem }
