.dial { --ink: var(--muted-foreground); container-type: inline-size; position: relative; width: min(100%, 21rem) }
.dial.is-live { --ink: var(--primary-text) }
svg { display: block; width: 100%; height: auto }
.track, .reading { fill: none; stroke-width: 5 }
.track { stroke: var(--accent) }
.reading { stroke: var(--ink); transition: stroke-dasharray .5s }
line { stroke: var(--input); stroke-width: 1 }
.needle { fill: var(--ink); transition: transform .5s }
p { position: absolute; inset: 33% 0 auto; display: grid; gap: .25rem; text-align: center }
strong { font-size: 27cqi; font-weight: 300; line-height: 1; letter-spacing: -.04em; color: var(--muted-foreground) }
strong span { font-size: .45em; letter-spacing: 0 }
.is-live strong { color: var(--foreground) }

@media (prefers-reduced-motion: reduce) {
  .reading, .needle { transition: none }
}
