.rows, .cars { position: relative; user-select: none }
.finish-heading { text-align: right; white-space: nowrap }

.ruler {
  position: relative;
  height: 26px;
  background: linear-gradient(to left, var(--input) 1px, transparent 1px) bottom left / calc(100% / var(--laps)) 5px repeat-x;
}

.ruler span {
  position: absolute;
  top: 3px;
  translate: -50% 0;
  color: var(--muted-foreground);
  font-size: 11px;
}
