@import "stet/look";

@palette { color: #14b8a6; gray: cool }

:root {
  --font-size: 14px;
  --radius: 6px;
  --spacing: 3.5px;
  --font-mono: ui-monospace, "SF Mono", Menlo, Consolas, "Liberation Mono", monospace;
  --caution: #fbbf24;
  --good: #4ade80;
  --bad: #fb7185;
  --ink: #0b0f14;
  --held: radial-gradient(circle, var(--ink) 1.4px, transparent 1.9px) center / 50% 4px;
  font-variant-numeric: tabular-nums;

  /* A scroll bar that came and went would move the timeline under the pointer. */
  scrollbar-gutter: stable;
}

/* Anything that belongs to a team or a compound takes its color from one of these. */
[data-team="kestrel"] { --team: #2dd4bf }
[data-team="borealis"] { --team: #60a5fa }
[data-team="vantage"] { --team: #e879f9 }
[data-team="lumen"] { --team: #fb923c }
[data-team="marlin"] { --team: #a3b18a }
[data-compound="soft"] { --compound: #ff6b6b }
[data-compound="medium"] { --compound: #fde05a }
[data-compound="hard"] { --compound: #e6ebf1 }

.panel {
  min-width: 0;
  padding: 12px 14px;
  border: 1px solid var(--border);
  border-radius: 10px;
  background: var(--card);
}

.panel h2, .panel h3 {
  margin: 0;
  color: var(--muted-foreground);
  font-size: 11px;
  font-weight: 700;
  letter-spacing: 0.08em;
  text-transform: uppercase;
}

.panel > header {
  display: flex;
  flex-wrap: wrap;
  align-items: center;
  gap: 6px 12px;
  margin-bottom: 8px;
}

.hint { margin: 0; color: var(--muted-foreground); font-size: 12px }
.good { color: var(--good) }
.bad { color: var(--bad) }

/* The timeline's rows and the chart have the same three columns, so that their laps line up. */
:root { --driver-column: 96px; --gap-column: 0px; --finish-column: 84px }
main { --name-column: calc(var(--driver-column) + var(--gap-column)) }
.under-way { --gap-column: 66px }

@media (width < 700px) {
  :root { --driver-column: 48px; --finish-column: 34px }
  .under-way { --gap-column: 56px }
  .panel { padding-inline: 8px }
}

.timeline-row {
  display: grid;
  grid-template-columns: var(--name-column) minmax(0, 1fr) var(--finish-column);
  align-items: center;
}

.over-laps {
  position: absolute;
  inset: 0 var(--finish-column) 0 var(--name-column);
  pointer-events: none;
}

/* A data table that's as dense as a timing screen. */
.compact { --row-background: var(--card); border: 0; background: none }
.compact table { width: 100%; font-size: 13px }
.compact th, .compact td { height: 30px; padding: 0 6px }
.compact th { background: none; color: var(--muted-foreground); font-size: 11px }
