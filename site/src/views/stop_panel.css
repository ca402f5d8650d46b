/* The height is fixed so that the page holds still while the pointer passes over the stints. */
.stop-panel {
  display: grid;
  grid-template-columns: minmax(0, 6fr) minmax(0, 5fr);
  gap: 16px 24px;
  min-height: 256px;
}

.no-stop { grid-column: 1 / -1; place-self: center; color: var(--muted-foreground) }
