.rows, .cars { position: relative; user-select: none }
.cars { --row-height: clamp(23px, 3.1dvh, 34px); --our-row-height: clamp(34px, 4.5dvh, 48px) }
.headings { display: flex; justify-content: space-between; padding-right: 10px }
.finish-heading { text-align: right; white-space: nowrap }
.under-ruler { top: 24px }

.key { margin-left: auto }
.key::before { content: ""; display: inline-block; width: 20px; height: 8px; margin-right: 5px; border-radius: 2px; background: var(--held) repeat-x, #b9bec6; background-size: 6.6px 4px }
