.chart { display: grid; grid-template-columns: auto 1fr; gap: 1rem 0.75rem; margin: 1rem 0.6rem 0 0; font-size: 0.85rem }
.scale { display: grid; align-content: space-between; justify-items: end; margin-block: -0.6rem }
figcaption { grid-column: 2 }

.plot { position: relative; height: 15rem; border-block: 1px solid var(--border) }
.plot .ball { position: absolute; left: 100%; translate: -50% -50% }
svg { display: block; width: 100%; height: 100%; overflow: visible }
svg * { fill: none; vector-effect: non-scaling-stroke }
line { stroke: var(--muted-foreground); stroke-dasharray: 4 5 }
polyline { stroke: var(--primary-text); stroke-width: 2.5; stroke-linejoin: round; stroke-linecap: round }
