header { display: flex; flex-wrap: wrap; align-items: center; gap: 4px 14px; padding: 8px 2px }
h1 { margin: 0; font-size: 18px; font-style: italic; font-weight: 800; letter-spacing: -0.01em }
.end { --gap: 4px; margin-left: auto }
