h1 { overflow-wrap: anywhere }
.hour { display: grid; grid-template-columns: minmax(0, 1fr) 21rem; gap: 1.25rem; align-items: start }
.hour :global(.card h2) { font-size: 1rem }

@media (max-width: 62rem) {
  .hour { grid-template-columns: minmax(0, 1fr) }
}
