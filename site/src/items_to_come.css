ul { margin: 0; padding: 0; list-style: none }

/* Rows that can be dragged line up with the rest, with the handle in their margin. */
.movable { gap: 0; margin: 0; padding: 0 }
.movable :global(li) { position: relative; gap: 0; margin: 0; padding: 0; border: 0; border-radius: 0 }
.movable :global(li > button) { position: absolute; inset-inline-start: 0 }
.coming { width: 100% }

/* A fixed item has no handle, but stays in the list so that other rows can be dragged past it. */
.movable :global(li:has(.pinned) > button) { display: none }
