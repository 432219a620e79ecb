.use-news { --color: light-dark(#39415a, #aab3cc) }
.use-aired { --color: light-dark(#a5b1d6, #56628a) }
.use-on_air { --color: var(--on-air) }
.use-in_full { --color: light-dark(#3b5bdb, #6f8cff) }
.use-shortened { --color: var(--shortened) }
.use-filler { --color: light-dark(#dfe3ec, #2f3547) }

.bar { display: flex; gap: 2px; height: 0.9rem; border-radius: 4px; overflow: hidden }
.bar span { flex-basis: 0; background: var(--color) }

.dial { width: 100%; max-width: 19rem; height: auto; margin-inline: auto }
.arc { fill: none; stroke: var(--color); stroke-width: 30 }
.join { stroke: var(--card); stroke-width: 1.25 }
.tick { stroke: var(--muted-foreground); stroke-width: 0.6 }
.hand { stroke: var(--foreground); stroke-width: 2.5; stroke-linecap: round }
text { fill: var(--muted-foreground); font-size: 10px; text-anchor: middle; dominant-baseline: central }
.time { fill: var(--foreground); font-size: 21px; font-variant-numeric: tabular-nums; font-weight: 600 }

.key { display: grid; grid-template-columns: 1fr 1fr; gap: 0.3rem 1.1rem; margin: 0; font-size: 0.8125rem }
.key div { display: flex; justify-content: space-between }
.key dd { margin: 0; font-variant-numeric: tabular-nums }
.key dt { color: var(--muted-foreground); font-size: inherit }
.key dt[class*="use-"]::before { content: ""; display: inline-block; width: 0.6rem; height: 0.6rem; margin-inline-end: 0.4rem; border-radius: 2px; background: var(--color) }
.key .sum { grid-column: 1 / -1; padding-top: 0.4rem; border-top: 1px solid var(--border); font-weight: 600 }
