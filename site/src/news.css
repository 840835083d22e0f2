.doubt { border-color: var(--destructive); background: var(--destructive-soft) }
.doubt p { margin-block-start: .4rem; color: var(--foreground) }
.doubt .note-text { padding-inline-start: .75rem; border-inline-start: 3px solid var(--destructive) }
.own-loan { border-color: var(--success-mark); background: var(--success-soft); color: inherit; text-decoration: none }
.offer { border-color: var(--ring); background: var(--selected) }
.offer p { margin-block-start: .4rem; font-size: 1.15rem; color: var(--foreground) }
