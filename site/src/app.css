.app { max-width: 1680px; margin: 0 auto; padding: 0 14px 14px }
main { display: grid; grid-template-columns: minmax(0, 1fr) clamp(316px, 24vw, 400px); gap: 10px }

@media print { .app:has(> :global(dialog)) > :global(:not(dialog)) { display: none } }
