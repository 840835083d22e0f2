.drift { width: 100%; height: auto }
rect { fill: var(--success-soft) }
line { stroke: var(--primary-text); stroke-width: 1.5 }
.zero { stroke: var(--input); stroke-width: 1; stroke-dasharray: 3 4 }
circle { fill: var(--primary-text); stroke: var(--background); stroke-width: 2 }
.failed { fill: var(--destructive) }
text { fill: var(--muted-foreground); font-size: 14px; text-anchor: middle }
.scale { text-anchor: end }
