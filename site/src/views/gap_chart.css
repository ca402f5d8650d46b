.chart { flex: 1; align-items: stretch; min-height: 270px; padding: 10px 0 24px }
.scale, .plot, .names { position: relative }

.scale span { position: absolute; right: 10px; translate: 0 -50%; white-space: nowrap }
.lap { position: absolute; top: calc(100% + 4px); translate: -50% 0 }

.plot { border-bottom: 1px solid var(--border); background: linear-gradient(var(--border) 1px, transparent 1px) 0 0 / 100% 25% }
.plot :global(.shade) { opacity: 0.45 }

svg { position: absolute; width: 100%; height: 100%; overflow: visible; clip-path: inset(-4px) }

polyline {
  fill: none;
  stroke: var(--team);
  stroke-width: 1.3;
  stroke-linejoin: round;
  opacity: 0.75;
  vector-effect: non-scaling-stroke;
}

polyline.second { stroke-dasharray: 6 3 }
polyline.bold { stroke-width: 2.8; opacity: 1 }
polyline.if-split { stroke: white; stroke-dasharray: 1 5; stroke-linecap: round }

.names { margin: 0; padding: 0; list-style: none }
.names li { position: absolute; left: 10px; translate: 0 -50%; color: var(--team); font-size: 11px; font-weight: 700 }
.names li::before { content: ""; display: inline-block; width: 16px; margin-right: 5px; border-top: 2px solid; vertical-align: middle }
.names .second::before { border-top-style: dashed }

@media (width < 700px) {
  .scale span { right: 4px }
  .names li { left: 5px }
  .names li::before { display: none }
}
