.ruler {
  position: relative;
  height: 26px;
  background: linear-gradient(to left, var(--input) 1px, transparent 1px) bottom left / calc(100% / var(--laps)) 5px repeat-x;
}

.ruler span {
  position: absolute;
  top: 3px;
  translate: -50% 0;
  color: var(--muted-foreground);
  font-size: 11px;
}

/* The slider overhangs by half a thumb, so that the thumb's middle is on the playhead. */
.ruler input {
  position: absolute;
  z-index: 4;
  inset: 0 -7px;
  width: calc(100% + 14px);
  max-width: none;
  height: 100%;
  margin: 0;
  accent-color: white;
  appearance: none;
  background: none;
  cursor: ew-resize;
}

.ruler input::-webkit-slider-runnable-track { height: 100%; background: none }
.ruler input::-moz-range-track { background: none }

.ruler input::-webkit-slider-thumb {
  width: 14px;
  height: 20px;
  margin-top: 6px;
  appearance: none;
  border: 0;
  border-radius: 3px;
  background: white;
  clip-path: polygon(0 0, 100% 0, 100% 60%, 50% 100%, 0 60%);
}

.ruler input::-moz-range-thumb { width: 14px; height: 20px; border: 0; border-radius: 3px 3px 7px 7px; background: white }

.playhead { position: absolute; z-index: 1; inset-block: 0; width: 2px; translate: -50% 0; background: white; opacity: 0.85 }
