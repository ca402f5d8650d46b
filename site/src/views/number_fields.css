input { width: 74px; height: 23px; min-height: 0; border-color: var(--border); background: var(--background); padding: 0 2px 0 6px; font-size: 12px }
