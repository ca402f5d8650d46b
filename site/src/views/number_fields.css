.number-field { position: relative; display: block; margin: 0; font-weight: inherit }
input { display: block; height: 23px; min-height: 0; border-color: var(--border); background: var(--background); font-size: 12px }

.with-arrows { flex: none; width: 74px }
.with-arrows input { width: 100%; padding: 0 18px 0 6px }

span { position: absolute; right: 3px; display: none; place-items: center; width: 15px; height: 8px; background: var(--muted); color: var(--muted-foreground); cursor: default; user-select: none }
span:hover { color: var(--foreground) }
span::before { content: ""; border-inline: 4px solid transparent }
.up { bottom: 50% }
.up::before { border-bottom: 4px solid }
.down { top: 50% }
.down::before { border-top: 4px solid }

@media (hover: hover) { .with-arrows:is(:hover, :focus-within) span { display: grid } }
