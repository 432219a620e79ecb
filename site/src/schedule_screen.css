.hours { display: grid; gap: 0.6rem; padding: 0; list-style: none }

.hour {
  display: grid;
  grid-template-columns: 4.5rem minmax(0, 16rem) minmax(0, 1fr) 7.5rem;
  align-items: center;
  gap: 0.6rem 1.25rem;
  padding: 1rem 1.25rem;
  border: 1px solid var(--border);
  border-radius: var(--radius);
  background: var(--card);
  color: inherit;
  text-decoration: none;
}

.hour:hover { border-color: var(--primary) }
.hour.live { box-shadow: inset 4px 0 var(--on-air) }
time { font-size: 1.5rem; font-variant-numeric: tabular-nums; font-weight: 600 }
.show, .contents { display: grid; overflow-wrap: anywhere }
.contents { gap: 0.4rem }
.show strong { font-size: 1rem }
small { color: var(--muted-foreground) }
.state { justify-self: end }
.pager input { width: auto }

@media (max-width: 50rem) {
  .hour { grid-template-columns: auto minmax(0, 1fr) auto; column-gap: 0.75rem; padding-inline: 1rem }
  .contents { grid-area: 2 / 1 / auto / -1 }
}
