.match-games { display: grid; grid-template-columns: max-content auto max-content; justify-content: start; gap: 0.15rem 1rem; padding: 0; list-style: none }
li { display: grid; grid-column: 1 / -1; grid-template-columns: subgrid; margin: 0; overflow-wrap: anywhere; font-variant-numeric: tabular-nums }
