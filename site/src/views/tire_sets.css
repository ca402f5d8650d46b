.teams { display: flex; flex-wrap: wrap; align-items: center; gap: 4px 12px; margin-bottom: 4px }
.teams button { padding-inline: 8px; font-size: 12px }
.sets :global(.fills) { width: 100% }

.usage { position: relative; min-width: 220px; height: 16px; border-radius: 4px; background: var(--muted) }

.usage span {
  position: absolute;
  overflow: hidden;
  border-radius: 4px;
  background: var(--compound);
  color: var(--ink);
  font-size: 10px;
  font-weight: 700;
  line-height: 16px;
  text-align: center;
  white-space: nowrap;
}
