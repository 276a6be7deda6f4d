.job-balloons { position: absolute; inset: 0; width: 100%; height: 100%; pointer-events: none }
line { stroke: var(--foreground) }
circle { fill: var(--background); stroke: var(--foreground); stroke-width: 1.25 }
text { fill: var(--foreground); font-weight: 700; text-anchor: middle; dominant-baseline: central }
.replaces circle { fill: var(--primary); stroke: var(--primary) }
.replaces text { fill: var(--primary-foreground) }
