.recall { max-width: 52rem; overflow-wrap: anywhere }
.recall > header { margin: 0 }
.findings { --gap: .75rem }
.recall :global(tbody td) { font-size: 1rem }
.findings h2 { text-wrap: wrap }
.findings :global(dl) { display: flex; flex-wrap: wrap; column-gap: 1.5rem }

/* A note has a row of its own, for the width, and the rule goes under it and not above it. */
.recall :global(tr:has(+ .job-note)), .recall :global(tr:has(+ .job-note) > *) { border-block-end: 0 }
.job-note { border-block-end: 1px solid var(--border) }
.job-note > td { height: auto; padding-block: 0 .75rem; font-weight: 400 }
