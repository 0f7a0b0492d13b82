.trend { margin: 1rem 0 0; padding: 1.4rem 1rem 0.7rem 2.8rem; border: 1px solid var(--rule); border-radius: 0.6rem; background: #fdf8ee; }
svg { overflow: visible; }
.trend > svg { display: block; width: 100%; height: 9rem; }
line { stroke: var(--rope-shadow); stroke-dasharray: 2 4; }
text { font-size: 0.8rem; text-anchor: end; dominant-baseline: central; fill: var(--muted-foreground); }
polyline { fill: none; stroke: var(--pin); stroke-width: 2.5; stroke-linejoin: round; vector-effect: non-scaling-stroke; }
.crowded { stroke-width: 1.2; }
circle { fill: #fff; stroke: var(--pin); stroke-width: 2.5; }
figcaption { display: flex; justify-content: space-between; margin-top: 0.6rem; font-size: 0.8rem; color: var(--muted-foreground); }
