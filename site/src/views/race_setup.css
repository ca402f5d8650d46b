.setup { display: grid; grid-template-columns: minmax(0, 2fr) minmax(0, 3fr); gap: 16px 32px }
.settings { display: grid; gap: 12px }

.setting { display: grid; grid-template-columns: 1fr auto; gap: 1px }
.setting input, .setting .hint { grid-column: 1 / -1; width: 100% }

section .hint { margin: 2px 0 8px }

.starting-grid { display: grid; grid-template-columns: repeat(2, minmax(0, 1fr)); gap: 6px 14px; counter-reset: slot }
.starting-grid :global(li) { min-width: 0; counter-increment: slot }

.slot { display: flex; flex: 1; align-items: center; gap: 8px }
.slot::before { content: "P" counter(slot); width: 26px; color: var(--muted-foreground); font-size: 12px }
.slot :global(.number-field) { margin-left: auto }

@media (width < 860px) { .setup { grid-template-columns: minmax(0, 1fr) } }
@media (width < 540px) { .starting-grid { grid-template-columns: minmax(0, 1fr) } }
