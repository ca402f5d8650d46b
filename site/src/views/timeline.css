.rows, .cars { position: relative; user-select: none }
.finish-heading { text-align: right; white-space: nowrap }
.under-ruler { top: 24px }

.key { margin-left: auto }
.key::before { content: ""; display: inline-block; width: 20px; height: 8px; margin-right: 5px; border-radius: 2px; background: var(--held) repeat-x, #b9bec6; background-size: 6.6px 4px }
