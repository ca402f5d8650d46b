section { display: flex; flex-direction: column }
.advice { margin: 4px 0 8px; font-size: 15px }
.options { display: grid; flex: 1; max-height: 340px; grid-template-columns: auto repeat(9, minmax(0, 1fr)); gap: 1px }

.option {
  display: grid;
  grid-template: 22px minmax(84px, 1fr) 22px 22px 24px / minmax(0, 1fr);
  gap: 0;
  place-items: center;
  padding: 2px 0;
  border: 1px solid transparent;
  border-radius: 6px;
  font-size: 11px;
  text-align: center;
}

.option b { font-size: 12px }
.option small { grid-row: 2 / -1; margin: 2px; color: var(--muted-foreground); font-size: 10px; white-space: normal }
button.option { container-type: inline-size }
@container (width < 40px) { .option small { writing-mode: vertical-rl; rotate: 180deg } }
button.option:enabled:hover { background: var(--muted) }
.option[aria-pressed="true"] { border-color: var(--muted-foreground); background: var(--muted) }
.best .finishes { padding: 0 4px; border-radius: 4px; background: var(--good); color: var(--ink) }

.bars { position: relative; width: 100%; height: calc(100% - 8px); background: linear-gradient(var(--input) 0 0) center / 100% 1px no-repeat }
.bar { position: absolute; inset: auto 22% 50%; border-radius: 3px 3px 0 0; background: var(--good) }
.bar.slower { inset: 50% 22% auto; border-radius: 0 0 3px 3px; background: var(--bad) }

.legend { justify-items: start; padding-right: 4px; color: var(--muted-foreground); text-align: left }
.legend .bars { display: grid; align-items: center; background: none }
