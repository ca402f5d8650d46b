# Race Stint Editor

A pit wall's timeline for two team cars and eight rivals. Split a tire stint to add a pit stop, and see the traffic that the car would rejoin. It runs in the browser, with no server, and saves your race there. It's written in Stet, whose pages are experimental, and it has only been tried in Chromium.

    stet run --watch    # serves it at http://127.0.0.1:8080, and needs Node 22.15 or later
    stet test           # many of the page tests need Chromium
    stet prove

## Using it

The page opens on a plan that finishes seventh, and could win.

- **Point at a stint** to preview a stop there, and **click** to make it. The cheapest free tire set is chosen, and the Pit stop tab lets you pick another.
- **Drag a stop,** or use the arrow keys on it. Delete removes it.
- **Earlier or later** reruns the race with that stop up to four laps either way. Press a lap to take it.
- **Drag the caution,** or either of its ends, and watch the field bunch up.
- **Scrub the ruler,** or press Play, to move the field round the circuit.
- **Tire sets** has each set's pace, wear and age. **Race setup** has the advantage needed to pass, the pit losses, the distance and the grid.
- **Print plan** gives one sheet with our stints, the gaps after each, and the likely result.

Every change can be undone, and `?` lists the keys.

## The rules

| Rule | Proved | Only tested |
|-|-|-|
| Each car's stints add up to exactly the race's laps. | It holds for every scenario, however it was edited. The stints follow one another with no gap. | That the timeline and the sheet draw them all. |
| A tire set is never on two cars at once. | No plan has a set on both cars on the same lap, or on laps next to each other. A garage never has one set on both cars, even when they're laps apart, and one of them can always go on. | That the race's recorded times agree with its garages. |
| A reused set keeps its wear. | A set gains one lap of wear for each lap that either car does on it, and none in the garage. It's always older, and never faster, than on any earlier lap. | That the race and the page use those figures. |
| When teammates stop together, the second waits until the first has left. | Work on a car never starts until it has arrived and the car served before it has left, and then starts at once. | That cars are sent to the box in the order that they arrive, and rejoin only after leaving it. |
| Passing takes the chosen advantage. | A car ends a lap behind all that were timed on it first, unless the flag is green and it's faster by the margin. Under green, it loses time only to a car that it can't pass. | That cars are timed in their running order, and with their own pace. |

It's also proved that a stint is refused exactly when its set isn't free or wouldn't be a change of tires, and that adding, moving or removing a stop, if it's accepted, leaves the car's other stops where they were. A proof says nothing of a call that panics.

The rest is only tested: the bunching under caution, the choice of a set, the rejoin preview, the comparison, the forecast, the circuit, and everything that the page draws or handles. The rules in the table are also checked on whole races made at random. Page tests compare the figures on screen with answers worked out by hand.

## What the brief left open

- A team has eight sets, which its two cars share. A set needs one lap in the garage before it goes to the other car, and a stop has to change the set.
- A car that's a lap or more ahead can come in for a set that its teammate still has. It then waits, and the teammate is served first. That's the one exception to first come, first served.
- A lap takes 80 s, plus the car's pace, the set's pace, and the set's wear for each lap of its age. There's no fuel effect and no chance.
- The advantage is judged lap by lap, against each car ahead. A car without it follows at 0.4 s. Lapped cars give way, and every car runs the full distance. In a dead heat, the car that's higher on the timeline is ahead.
- There's at most one caution, and it covers the same lap numbers for every car. The leader laps in 110 s, the others in 92 s until they reach the queue, and the pit lane costs half as much.
- Removing a stop keeps the earlier set if it's free for that long, or else the later one, and is refused if neither is. Shortening the race drops the stops past the flag.
- The best nearby lap is the one with the best finish, and then the shortest race. Rivals don't react.
- The printed gaps come with two more runs of the race, in which every set wears 20% less and 20% more.

## The code

site/src/rules/ is the model, with no vars or views. Start with plan.stet, garage.stet and traffic.stet, which keep the rules, and simulation.stet, which runs a race through them. The files in site/src/ hold the page's state, and site/src/views/ draws it.

The page uses Stet's look, data tables, sortable list and its dragging, undo, dialogs, tabs, toasts, tooltips, shortcuts and icons. It leaves out widgets/range_slider for the caution, since that can't move both ends at once. The comparison is a row of buttons with bars in them, and not a data table, because each of its columns is something to press.
