.laps-run { display: flex; align-items: center; gap: 3px; font-size: 12px }
.laps-run span { margin-right: 3px; font-weight: 700 }
.laps-run button { width: 24px; min-width: 0; height: 23px; min-height: 0; padding: 0 }
.laps-run :global(input) { width: 34px; padding: 0; text-align: center }

.gap-fields { position: absolute; top: 0; left: var(--driver-column); width: calc(var(--gap-column) - 6px) }
.gap-fields div { display: flex; align-items: center; height: var(--row-height) }
.gap-fields .ours { height: var(--our-row-height) }
.gap-fields :global(input) { width: 100%; height: 21px; padding: 0 3px; text-align: right }

.run-shade { position: absolute; z-index: 1; inset-block: 0; border-right: 1px solid var(--muted-foreground); background: rgb(11 15 20 / 0.38) }

@media (width < 700px) { .gap-fields :global(input) { padding: 0 1px; font-size: 11px } }
