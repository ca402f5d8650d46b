.caution-row { height: 28px }
.lane { position: relative; display: flex; align-items: center; height: 100% }
.all-green { margin: auto }

.period {
  position: absolute;
  z-index: 2;
  inset-block: 4px 2px;
  display: flex;
  justify-content: center;
  border-radius: 5px 5px 0 0;
  background: var(--caution);
}

.period button { min-height: 0; padding: 0; color: var(--ink); touch-action: none }
.band { position: relative; flex: 1; container-type: inline-size; min-width: 0; font-size: 11px; font-weight: 700; text-align: center; white-space: nowrap; cursor: grab }

/* Lap numbers that don't fit in the band go beside it, on the side that has more room. */
.band span { inset: 50% auto auto calc(100% + 10px); translate: 0 -50% }
.late .band span { inset: 50% calc(100% + 10px) auto auto }
@container (width < 38px) { .range { position: absolute; background: var(--card); color: var(--caution) } }
@container (width < 16px) { .band span { position: absolute; background: var(--card); color: var(--caution) } }

/* The edges are mostly outside the band, so that a short one can still be grabbed in the middle. */
.edge { position: absolute; inset-block: 0; width: 12px; cursor: ew-resize }
.edge:first-child { left: -10px }
.edge:last-child { right: -10px }
.edge::after { content: ""; position: absolute; inset: 4px; border-radius: 2px; background: var(--caution) }

/* It wraps in a narrow column, and leaves room for the edge of a caution that starts on lap 1. */
.pit { justify-self: start; max-width: calc(100% - 7px); min-height: 24px; padding: 0 3px; color: var(--caution); font-size: 11px; line-height: 11px; white-space: normal }
@media (width < 700px) { :global(main:not(.under-way)) .pit { padding: 0; font-size: 9px } }

.toggle { justify-self: end; min-height: 22px; padding: 0 4px; color: var(--muted-foreground); font-size: 12px }

.shade {
  position: absolute;
  inset-block: 0;
  border-inline: 1px dashed var(--caution);
  background: repeating-linear-gradient(135deg, rgb(251 191 36 / 0.4) 0 5px, rgb(251 191 36 / 0.12) 5px 10px);
}
