.order { padding-block: 8px }
.driver { padding-left: 7px; border-left: 3px solid var(--team) }
.driver[data-team="kestrel"] { font-weight: 700 }
.order :global(tr:has(.marked)) { --row-background: var(--muted) }
