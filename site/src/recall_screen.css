.recall { max-width: 52rem; overflow-wrap: anywhere }
.recall > header { margin: 0 }
.findings { --gap: .75rem }
.recall :global(tbody td) { font-size: 1rem }
.recall button { min-width: 11rem }
.findings h2 { text-wrap: wrap }
.findings :global(dl) { display: flex; flex-wrap: wrap; column-gap: 1.5rem }

/* A note has a row of its own, for the width, and the rule goes under it and not above it. */
.recall :global(tr:has(+ .job-note)), .recall :global(tr:has(+ .job-note) > *) { border-block-end: 0 }
.job-note { border-block-end: 1px solid var(--border) }
.job-note > td { height: auto; padding-block: 0 .75rem; font-weight: 400 }

@media print {
  .recall { max-width: none }
  .recall button { display: none }
  .recall :global(table) { table-layout: fixed; width: 100% }
  .recall :global(th:nth-child(3)) { width: 38% }
  .recall, .recall :global(*), .recall :global(*)::before { color: black; background: none; border-color: black; box-shadow: none }
  .recall h2, .recall :global(tr:has(+ .job-note)) { break-after: avoid }
  .job-note { break-inside: auto }
}
