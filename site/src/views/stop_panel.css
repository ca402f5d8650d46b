/* The least height keeps the page still while the pointer passes over the stints. */
.stop-panel {
  display: grid;
  grid-template-columns: minmax(0, 6fr) minmax(0, 5fr);
  gap: 16px 24px;
  flex: 1;
  min-height: 256px;
}

@media (width < 860px) { .stop-panel { grid-template-columns: minmax(0, 1fr) } }

.no-stop { grid-column: 1 / -1; place-self: center; color: var(--muted-foreground) }
