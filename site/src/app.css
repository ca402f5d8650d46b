.app { display: flex; flex-direction: column; max-width: 1800px; margin: 0 auto; padding: 0 14px 12px }

main { display: grid; flex: 1; gap: 10px; grid-template-columns: minmax(0, 1fr) }

@media (width >= 700px) {
  main { grid-template-columns: repeat(2, minmax(0, 1fr)) }
  main > :global(.timeline), main > :global(.workbench) { grid-column: 1 / -1 }
}

/* With room for it, the whole pit wall is on one screen, and the circuit has a column of its own. */
@media (width >= 1180px) {
  .app { min-height: min(100dvh, 1100px) }
  main { grid-template: auto 1fr / minmax(0, 1fr) clamp(316px, 25vw, 460px) }
  main > :global(.timeline), main > :global(.workbench) { grid-column: 1 }
  main > :global(.circuit) { grid-area: 1 / 2 }
}

@media (width < 700px) { .app { padding-inline: 6px } }

@media print { .app:has(> :global(dialog)) > :global(:not(dialog)) { display: none } }
