.order { padding-block: 8px }
.driver { padding-left: 7px; border-left: 3px solid var(--team) }
.driver[data-team="kestrel"] { font-weight: 700 }
.order :global(tr:has(.marked)) { --row-background: var(--muted) }
@media (height >= 900px) { .order :global(td) { height: clamp(30px, 3.8dvh, 41px) } }
