.car { height: var(--row-height); border-radius: 5px }
.car.ours { height: var(--our-row-height) }

.car.selected { background: color-mix(in srgb, var(--team) 14%, transparent) }

.name {
  height: calc(100% - 6px);
  min-height: 0;
  border-radius: 0;
  text-align: left;
  margin-right: calc(var(--gap-column) + 8px);
  padding: 0 0 0 8px;
  border-left: 3px solid var(--team);
  color: var(--muted-foreground);
  font-size: 12px;
  line-height: 15px;
}

.ours .name { color: var(--foreground); font-size: 14px; font-weight: 700; line-height: 22px }

.lane { position: relative; height: 100% }
.stints { position: absolute; inset: 0; cursor: crosshair }

.stint {
  position: absolute;
  inset-block: 3px;
  display: flex;
  align-items: center;
  justify-content: center;
  overflow: hidden;
  container-type: inline-size;
  border-radius: 4px;
  background: linear-gradient(
    to right,
    color-mix(in srgb, var(--compound), #3a3f47 var(--worn-from)),
    color-mix(in srgb, var(--compound), #3a3f47 var(--worn-to))
  );
  color: var(--ink);
  font-size: 11px;
  white-space: pre;
  filter: saturate(0.75) brightness(0.85);
}

.ours .stint { font-size: 12px; filter: none }
.stint i { font-style: normal }

@container (width < 135px) { .stint i { display: none } }
@container (width < 88px) { .stint span { display: none } }
@container (width < 34px) { .stint b { display: none } }

.held { position: absolute; bottom: 3px; height: 4px; background: var(--held) }

.stop {
  position: absolute;
  z-index: 2;
  inset-block: 2px;
  display: grid;
  place-items: center;
  width: 20px;
  min-height: 0;
  padding: 0;
  translate: -50% 0;
  border: 1px solid var(--input);
  border-radius: 5px;
  background: var(--ink);
  color: var(--foreground);
  font-size: 10px;
  font-weight: 700;
  cursor: ew-resize;
  touch-action: none;
}

.ours .stop { font-size: 11px }
.stop:hover { border-color: var(--foreground) }
.stop.selected { z-index: 3; border-color: var(--ink); background: var(--team); color: var(--ink); box-shadow: 0 0 0 2px var(--team) }

.cut {
  position: absolute;
  z-index: 6;
  inset-block: 0;
  width: 3px;
  translate: -50% 0;
  background: white;
  box-shadow: 0 0 0 2px var(--ink);
  pointer-events: none;
}

.cut span {
  position: absolute;
  bottom: calc(100% + 3px);
  left: -8px;
  padding: 2px 8px;
  border-radius: 5px;
  background: white;
  box-shadow: 0 2px 8px rgb(0 0 0 / 0.6);
  color: var(--ink);
  font-size: 12px;
  font-weight: 600;
  white-space: nowrap;
}

.cut.late span { right: -8px; left: auto }

.finish {
  display: flex;
  justify-content: space-between;
  padding: 0 4px 0 12px;
  color: var(--muted-foreground);
  font-size: 12px;
}

.ours .finish b { color: var(--team); font-size: 15px; line-height: 18px }

@media (width < 700px) {
  .name { margin-right: calc(var(--gap-column) + 2px); padding-left: 4px }
  .ours .name { font-size: 12px }
  .stop { width: 17px }
  .finish { padding: 0 0 0 6px }
  .finish span { display: none }
  .ours .finish b { font-size: 13px }
}
