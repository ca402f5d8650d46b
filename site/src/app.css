.app { max-width: 1680px; margin: 0 auto; padding: 0 14px 14px }

.top { display: flex; flex-wrap: wrap; align-items: center; gap: 4px 14px; padding: 10px 2px }
h1 { margin: 0; font-size: 18px; font-style: italic; font-weight: 800; letter-spacing: -0.01em }
