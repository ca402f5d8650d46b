.sheet { width: min(820px, 100vw - 16px); max-width: none; --card: white; background: white }

header { display: flex; align-items: center; gap: 8px; margin: 0 }
h2 { flex: 1; margin: 0; font-size: 22px; font-style: italic; font-weight: 800 }
.sheet :global(h3) { margin: 0 0 6px; font-size: 15px }

.assumptions { margin: 4px 0 0; color: var(--muted-foreground) }
.sheet :global(section) { margin-top: 18px; break-inside: avoid }
.sheet :global(td), .sheet :global(th) { height: 25px; white-space: normal }

/* A white tire wouldn't show on paper. */
.sheet :global([data-compound="hard"]) { --compound: #b8c0ca }
.sheet :global([data-compound="medium"]) { --compound: #f2c500 }

@media print {
  .sheet { width: 100% }
  header button { display: none }
}
