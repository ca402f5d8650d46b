.stint-list {
  display: flex;
  flex-wrap: wrap;
  align-items: center;
  gap: 6px;
  margin-bottom: 12px;
  outline: none;
}

.stint-list > :global(b) { margin-right: 4px }

.chip { display: flex; align-items: center; gap: 0; padding: 0; border: 1px solid var(--border); border-radius: 6px; background: none }
.chip button, .chip select { height: 26px; min-height: 0; font-size: 12px }
.chip .icon { width: 24px; min-width: 0; color: var(--muted-foreground) }

.tires { border-left: 5px solid var(--compound) }
.tires select { width: auto; padding-block: 0; border: 0; background-color: var(--card); box-shadow: none; field-sizing: content }

.pit { border-radius: 13px }
.pit button { border-radius: 13px; background: none }
.pit button:first-child { padding-right: 2px; color: inherit }
.pit.selected { border-color: var(--team); color: var(--team) }
