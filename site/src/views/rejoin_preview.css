.headline { margin: 4px 0 0; font-size: 15px }

.road { position: relative; height: 116px; margin: clamp(2px, 5dvh - 32px, 24px) 0; font-size: 10px }
.road ul { margin: 0; padding: 0; list-style: none }

.tarmac, .pit-exit { position: absolute; background: #363c46 }
.tarmac { inset: 32px 0 auto; height: 60px; border-block: 2px solid #6b7480 }

.pit-exit {
  inset: 90px 44% auto 32%;
  height: 24px;
  clip-path: polygon(0 100%, 35% 0, 100% 0, 50% 100%);
  mask: linear-gradient(black 40%, transparent);
}

.tick { position: absolute; top: 96px; translate: -50% 0; color: var(--muted-foreground); white-space: nowrap }

.road svg { display: block; width: 32px; fill: var(--team); filter: drop-shadow(0 0 1px black) }
.wheels { fill: #05070a }

.road li, .own { position: absolute; translate: -50% 0; color: var(--team); font-weight: 700; text-align: center }

/* Cars in a train are too close to draw in a line, so they take turns in two tiers. */
.road li { top: calc(3px + var(--tier) * 13px); line-height: 12px; transition: left 0.2s, top 0.2s }
.road li span { display: block; height: calc(35px + var(--tier) * 4px); background: linear-gradient(var(--team) 0 0) 50% 12px / 1px 100% no-repeat }
.road li.other-lap { opacity: 0.55 }

.own { top: 74px; left: 50% }
.own svg { margin: 0 auto 5px; filter: drop-shadow(0 0 4px var(--team)) }
.own span { display: block; padding: 1px 6px; border-radius: 4px; background: var(--team); color: var(--ink) }

.clear { position: absolute; top: 46px; width: 100%; font-size: 12px; text-align: center }

dl { display: grid; grid-template-columns: auto 1fr; align-items: baseline; gap: 2px 10px; margin: 0; font-size: 13px }
dt { color: var(--muted-foreground); font-weight: 400 }
dd { margin: 0 }

@media (prefers-reduced-motion: reduce) { .road li { transition: none } }

@media (width >= 1500px) and (height >= 900px) {
  .road { zoom: 1.35; margin-block: 14px }
  dl { row-gap: 6px; font-size: 15px }
}
header { display: flex; justify-content: space-between; align-items: baseline }
header .hint { line-height: 1 }
