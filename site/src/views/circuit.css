.circuit { display: flex; flex-direction: column; --flag: var(--good); --edge: #6b7480 }
.circuit.caution { --flag: var(--caution); --edge: var(--caution) }
.circuit > header { justify-content: space-between; margin: 0 }

.lap { margin: 0; color: var(--muted-foreground) }
.lap b { color: var(--foreground); font-size: 20px }

.flag {
  padding: 1px 8px;
  border: 1px solid;
  border-radius: 10px;
  color: var(--flag);
  font-size: 11px;
  font-weight: 700;
  letter-spacing: 0.06em;
  text-transform: uppercase;
}

.caution .flag { border-color: transparent; background: var(--caution); color: var(--ink) }
.flag.finished { color: var(--foreground) }

.circuit > svg { flex: 1; width: 100%; max-height: 360px; overflow: visible }
polygon, polyline, .line { fill: none; stroke-linejoin: round }
.edge { stroke: var(--edge); stroke-width: 16; transition: stroke 0.2s }
.tarmac { stroke: #2b3038; stroke-width: 13.5 }
.pit-lane { stroke: #363c46; stroke-width: 8 }
.line { stroke: white; stroke-width: 2; stroke-dasharray: 2 }

text { font-size: 10px; font-weight: 700; text-anchor: middle; dominant-baseline: central }
.pits { fill: var(--muted-foreground); font-size: 7px; letter-spacing: 0.12em }

.dot { fill: var(--team); stroke: var(--ink); stroke-width: 1 }
.named circle { stroke: white; stroke-width: 1.5 }
.dot text { paint-order: stroke; stroke: var(--card); stroke-width: 3 }

.safety-car rect { fill: var(--caution) }
.safety-car text { fill: var(--ink); font-size: 8px }

.controls { display: flex; align-items: center; gap: 2px; margin-top: 4px }
.play { width: 78px }
.segmented { margin-left: auto }
.segmented button { padding-inline: 6px; font-size: 12px }

/* This second slider is for screens where the timeline's ruler is out of sight. */
.near-scrubber { width: 100%; margin-block: 6px }
@media (width >= 1180px) { .near-scrubber { display: none } }
