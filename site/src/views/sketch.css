.sketch { display: block; width: 100%; height: auto; fill: var(--chart-1) }

line, .loop { fill: none; stroke: var(--input); stroke-width: 1.6 }
.large line, .large .loop { stroke-width: 0.8 }

.dot { fill: var(--primary-text) }
.stray { fill: var(--destructive) }

text { fill: var(--card); font-size: 6.5px; font-weight: 600; text-anchor: middle; dominant-baseline: central }

.letter-0 { fill: var(--chart-6) }
.letter-1 { fill: var(--chart-5) }
.letter-2 { fill: var(--chart-4) }
.letter-3 { fill: var(--chart-3) }
.letter-4 { fill: var(--chart-2) }
.empty-square { fill: var(--accent) }
