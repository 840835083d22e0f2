.next-draw { display: grid; justify-items: center; gap: .9rem; padding: 1.5rem 1.25rem; text-align: center }
.next-draw h1 { font-size: 2.1rem; font-weight: 400 }
.next-draw button { width: min(100%, 21rem); min-height: 4.25rem; font-size: 1.4rem }
.more { margin-block: -1rem; padding: 1rem 2rem }
.odds { font-size: 1.3rem; text-wrap: balance }

.weeks { display: grid; gap: .6rem; padding: 0; list-style: none }
.week-row { display: flex; flex-wrap: wrap; align-items: center; gap: .9rem; padding: .7rem .7rem .7rem 1rem; border: 1px solid var(--border); border-radius: var(--radius) }
.week-row.is-entered { border-color: var(--ring); background: var(--selected) }
.week-row button { width: 6.6rem; padding-inline: 0 }
.about { flex: 1 1 9rem; display: flex; flex-wrap: wrap; align-items: baseline; justify-content: space-between; column-gap: .5rem; color: inherit; text-decoration: none }
.about h3 { font-size: 1.1rem; font-weight: 500 }
.about small { width: 100%; color: var(--muted-foreground) }
.figure { font-size: 1.7rem; font-weight: 300; line-height: 1.2; color: var(--muted-foreground) }
.unsettled { width: 100%; color: var(--muted-foreground) }
.is-entered :is(.figure, .unsettled) { color: var(--foreground) }
.last-loss { padding-block: .75rem }
