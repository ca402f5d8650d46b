.help { width: min(760px, 100vw - 16px); max-width: none }
header { display: flex; align-items: center; justify-content: space-between }
h2 { margin: 0 }
.sides { display: grid; grid-template-columns: repeat(auto-fit, minmax(280px, 1fr)); gap: 16px 32px; align-items: start }
ul { display: grid; gap: 8px; margin: 0; padding-left: 18px }
