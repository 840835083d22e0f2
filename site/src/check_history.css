.check { --gap: .75rem }
dl { display: grid; grid-template-columns: repeat(3, 1fr); gap: .5rem }
dl > div { display: block }
dt { color: var(--muted-foreground); font-size: .9rem }
dd { margin: 0; font-size: 1.4rem; font-weight: 300; font-variant-numeric: tabular-nums }
.doubted small { white-space: normal }
.corrected { display: grid; gap: .25rem }
.corrected p { margin: 0 }
