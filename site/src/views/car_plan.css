.strip { display: flex; gap: 2px; print-color-adjust: exact }

.strip span {
  flex-basis: 0;
  overflow: hidden;
  border-radius: 3px;
  background: var(--compound);
  color: var(--ink);
  font-size: 11px;
  font-weight: 700;
  text-align: center;
}

/* Both cars' tables have the same columns, and the notes get what's left. */
.car-plan :global(th:not(:last-child)) { width: 11.5% }
.car-plan :global(th:nth-child(1)), .car-plan :global(th:nth-child(4)) { width: 7% }
.car-plan :global(th:nth-child(2)) { width: 16% }
.car-plan :global(td:not(.wrap)) { white-space: nowrap }
