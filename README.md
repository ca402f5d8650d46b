# Race Stint Editor

A pit wall's timeline for two team cars and eight rivals. Split a tire stint to add a pit stop, and see the traffic that the car would rejoin. It runs in the browser, with no server, and saves your race there, where it outlasts a crash. It's written in Stet, whose pages are experimental, and it has only been tried in Chromium.

    stet run --watch    # serves it at http://127.0.0.1:8080, and needs Node 22.15 or later
    stet test           # many of the page tests need Chromium
    stet prove

## Using it

The page opens on a plan that finishes seventh, and could win.

- **Point at a stint** to preview a stop there, and **click** to make it. The free tire set that costs the team least in pace, wear and waiting is chosen, and the Pit stop tab lets you pick another.
- **Drag a stop,** or use the arrow keys on it. Enter selects it, and Delete removes it.
- **Earlier or later** reruns the race with that stop up to four laps either way. Press a lap to take it.
- **Drag the caution,** or either of its ends, and watch the field bunch up.
- **Pit under caution,** at the head of the caution's row, brings in every car that's nearly due.
- **Gaps** charts each car's gap to the leader. While you point at a stint, it shows the race with that split, where the car's line is dotted. Its present line stays for comparison, and the scale grows if a line needs room.
- **Scrub the ruler,** or press Play, to move the field round the circuit.
- **Tire sets** has each set's pace, wear and age. **Race setup** has the advantage needed to pass, the pit losses, the distance and the grid.
- **Laps run** follows the real race. Type it or step it, and then type the real gaps beside the cars, in plain seconds: 65.2, and not 1:05.2.
- **Print plan** gives a sheet with our stints, the gaps after each, and the likely result.

The last 200 changes can be undone, until the page is reloaded or another tab makes one. `?` lists the keys.

## The rules

Every forecast is proved to keep the rules below, and to end without a panic. It's also proved to begin from the grid, or at the gaps of the last lap that's run.

The rules about time cover only the laps still to come. A stop on a lap that's run counts as over, even for a car that's too far behind to have made it yet, so its teammate waits for neither the box nor the set.

| Rule | What's proved |
|-|-|
| Each car's stints add up to exactly the race's laps. | The stints follow one another with no gap, however they were edited. Every car runs every lap, and stops on just the laps that its plan says. Each stop costs the tire change, any wait, and the pit lane, which is halved under caution. |
| A tire set is never on two cars at once. | No plan has a set on both cars on the same lap, or on laps next to each other. In the race, work never starts on fitting a set until the teammate that had it has left the box without it, even if they're laps apart. |
| A reused set keeps its wear. | A set's age is exactly its laps before the race, plus its earlier laps on both cars. Each lap's pace pays for that age and no other wear, and no lap is quicker than its pace. |
| When teammates stop together, the second waits until the first has left. | That has no exception on the same lap. On different laps, the first to arrive is served first, unless it needs a set that its teammate has yet to finish with. Work starts as a car arrives, or else the moment that its teammate leaves. |
| Passing takes the chosen advantage. | Stops aside, a car ends a lap at least 0.4 s behind every car that began it ahead, unless the flag is green and it's faster than that one by the margin. Under green, it loses time only to a car ahead that it can't pass, and the race names that car. |
| A caution bunches up the field. | Stops aside, on each of its laps a car whose pace is 92 s or better either ends 0.4 s behind a car that was ahead, or gains at least 18 s on the leader. A slower car may not catch up. |

It's also proved that:

- **An edit does just what it says.** Editing a stint changes only that stint, and editing a stop only the stints beside it. No edit has any other effect, except that a new distance stretches or cuts the stints, and brings forward a caution that no longer fits.
- **An edit that's refused changes nothing.** It's refused only if its set isn't free or wouldn't be a change of tires, if it would change the past, or if there's no such lap, stop or grid slot. A stop also can't go onto or past the car's next or previous one.
- **Pit under caution** takes the caution's first lap that has yet to be run, and brings in just the due cars whose sets are free. Each gets its planned set on that lap, and nothing else that you've entered changes. A second press brings nobody in. A set counts as free by lap numbers, so a car that's brought in may still wait for a teammate that's a lap or more behind. The button, its notices, saving and Undo are only tested.
- **Laps that are run keep their stints and gaps,** and the grid stays, through every edit but lowering Laps run or typing the last lap's gaps. Undo, Redo and Start over replace the whole race, past included. A newly run lap gets the forecast's gaps.
- **A split that's offered is accepted,** and one is offered whenever the car can stop there and any set would do.
- **A nearby lap is called possible** just when moving the stop there would be accepted, and no possible lap has better figures than the one that's called best. The figures themselves are only tested.
- **The order at the end of a lap** goes by the cars' times, with each car in it once. The circuit, and the running order before the flag, fill in between those times, and aren't proved.
- **The printed plan's runs with less and more wear** change nothing else about the race.
- **The selection stays on its lap** while the car has a stop there, whatever other stops come or go, and otherwise keeps its place among the stops. Telling it of each change, following a stop that's moved, and the keyboard's focus are only tested.

Of that list, only edits and Pit under caution are proved never to panic. A saved race is checked against the rules for plans as it's read. If it breaks one, the example is shown, with no notice.

The rest is only tested:

- **On races made at random,** of any length and with any figures, some of them full of dead heats: the rejoin preview's places, neighbors and holdups, the figures for each nearby lap, that a split's set costs least, leaving traffic aside, how far a stop slides, that no result depends on a car's name or row, and that each car goes only forward on the circuit, and is at the line when the race says so.
- **On such races, run to a random lap:** that raising Laps run from 0 changes no position or gap, if teammates are within 80 s. With gaps typed as well, some level and some up to 999 s, the rejoin preview, the nearby laps and the circuit get the same checks as from the grid, and the circuit begins at those gaps.
- **On the page, with a few dozen such races:** that the previewed split and each nearby lap's figures are what happens once they're pressed, that the printed plan has the race's gaps before and after a stop is moved, that the gap chart's preview has the race with the split and room for every line, and that the timeline draws every stint. The split, the chart and the printed plan are also checked on races that are under way, as are the circuit and the running order at their first moment and at the flag.
- **On each kind of field, drag and button:** that an entry is taken as typed or refused, that Undo's keys do what its buttons do, and that a double click makes one edit.
- **On races made by hand,** with answers worked out by hand: all else that the page draws or handles, such as dragging, the keyboard, undo, saving and the gap chart. That a save outlasts a killed browser has only been tried by hand.

## What the brief left open

- A team has eight sets, which its two cars share. A set needs one lap in the garage before it goes to the other car, so teammates who stop together can't hand one over. A stop has to change the set.
- A car that's a lap or more ahead can come in for a set that its teammate still has. The plan is accepted, the car waits for as long as it takes, and the teammate is served first. That's the one exception to first come, first served. The preview and the printed plan give the wait.
- A lap takes 80 s, plus the car's pace, the set's pace, and the set's wear for each lap of its age. There's no fuel effect and no chance.
- The advantage is judged lap by lap, against each car ahead. A car without it follows at 0.4 s. Lapped cars give way, and every car runs the full distance. A car that may pass one car of a train, but not the next, ends the lap level with it. In that or any other dead heat, the car that was faster on the lap is ahead, or else the one that started further up the grid.
- There's at most one caution, and it covers the same lap numbers for every car. So a car that's a lap down drives past the safety car, and may pay in full for a stop while the circuit shows Caution. The leader laps in 110 s, the others in 92 s until they reach the queue, and the pit lane costs half as much.
- Under caution not even a very slow car is passed. One whose own pace is over 92 s closes up more slowly, one over 110 s not at all, and the cars behind it stay there.
- Removing a stop keeps the earlier set if it's free for that long and differs from the next stint's, or else the later one, and is refused if neither will do. It never removes two: with M1, H1 and M1 again, removing the first stop starts the car on H1.
- Shortening the race drops the stops past the flag. Neither that nor Start over asks first. Undo brings the stops back, but not after a reload or a change in another tab.
- The best nearby lap is the one with the best finish, and then the shortest race. Rivals don't react to it.
- The printed gaps come with two more runs of the race, in which every set wears 20% less and 20% more, rounded down to a millisecond a lap. Wear stops at 0.6 s a lap, so the page takes no more than 0.5 s.

## A race that's under way

**Laps run** is from 0 to one less than the distance. Call it N: laps 1 to N are over, with any stop at the end of lap N. Old saves and Start over give 0.

- Each lap that's run keeps ten gaps, counting any stop on it. Raising N fills the new laps' gaps from the forecast, unrounded, even if they're over 999 s. Lowering N forgets the later laps' gaps.
- Lap N's gaps can be typed over, in plain seconds from 0 to 999 and to a thousandth. Typing one changes no other, and the smallest leads.
- Equal gaps are a dead heat, which goes to the car that was faster on that lap, and then to the better grid slot. That's by the paces that were forecast when the lap was run, so a later edit can't reorder it.
- The forecast begins lap N+1 at lap N's gaps, on tires that keep their age. Pace, tire figures, race conditions and the caution affect only the laps after N.
- **A stop that's been made holds nobody up.** The forecast begins with every box free, and every set that came off by lap N in the garage, however far apart the teammates are. Within 80 s that's exact. Beyond it, raising N can drop a wait that had been forecast.
- Once N is above 0, Add a caution puts it on the next three laps, or as many as remain. At 0 it goes to half distance.
- Once N is above 0, the grid, every stop up to lap N, and the set of every stint that has begun are fixed, including the set on lap N+1. An edit that would change them, or shorten the race to N laps or fewer, is refused with a notice. Removing the next stop keeps the set that's on the car, or is refused.
- Gaps don't say where a car was before it ended lap N. The circuit brings it up to the line at 80 s a lap, on its set for lap N+1, and the pit exit's preview leaves it out while it's a whole lap short of there.

These must always hold:

- Laps that are run keep their stints and gaps through every edit, except lowering Laps run, typing lap N's gaps, Undo, Redo and Start over.
- Raising Laps run changes no position or gap that's forecast at the planned wear, provided that each team's cars are within 80 s at the new lap.
- Every rule of the race holds from the entered gaps onward.

## Pit under caution

- The pit lap is the caution's first lap that has yet to be run. The button is disabled if there's none.
- A car is due if it has no stop on any of the caution's laps, run or not, and its first stop after the caution is at most ten laps after the pit lap. That goes for ours and rivals alike.
- A press moves each due car's stop to the pit lap, for the same set, unless its teammate has that set at any time from the pit lap until the planned stop. A teammate that comes in too can't hand it over, since a set needs a lap in the garage. Such a car stays out and keeps its stop, the others come in, and a second notice says who was left out and for which set.
- A notice gives the lap, and names the cars that were brought in, or says that nobody was. Then there's nothing to undo.
- Afterward these are ordinary stops, which don't follow the caution.

These must always hold:

- A press changes nothing but the lap of one stop for each car that its notice names as brought in.
- A press is saved, and is one step of Undo, however many cars come in.
- A second press straight after the first changes nothing.

## Fields, keys and clicks

- A number may have a plus sign, and its unit after it, as in 1.5 s or 24 laps. Its decimal mark is a point, or that of the browser's language, so 12,5 is read in German and refused in English. Minutes, "1 LAP" as a gap, and a fourth decimal are refused.
- The up and down keys step a field, from what's typed in it. A step past its limit is refused, as an entry would be.
- In a field, Ctrl+Z and Ctrl+Shift+Z are Undo and Redo, unless it has an unfinished entry, which is text other than its saved number. Then Ctrl+Z drops the whole entry, for good, and Ctrl+Shift+Z does nothing. They do nothing in a dialog, or while a stop, the caution, a slider or a car on the grid is held. The browser's own Undo and Redo, in its menus, are turned off.
- A stop stays selected while its car has a stop on that lap, or while it's only moved, and so does the focus on any of its controls. If it goes, the stop that's now in its place is selected, or else the last, and that one then stays selected, even through Undo. Choosing another car selects its stop in the same place.
- A double click, or a held Enter, counts once on a nearby lap, a stop's ×, the scissors, and the caution's Add and Remove. So does a held Delete, Backspace or S. The browser decides which clicks are in a row, and a third in the row doesn't count either. Every click counts on Undo, Redo and the buttons that step a lap, and a held arrow repeats.

These must always hold:

- Undo's keys never change a field that you're not in, except as the Undo and Redo buttons would.
- A typed number is taken as typed, or is refused with a notice and changes nothing.
- Adding or removing another stop never changes which stop the keys move, unless you select the new one.

## Known limits

- There's only one caution, and an earlier one isn't remembered. So lowering Laps run past an earlier caution, and raising it again, reruns those laps under green.
- The printed plan takes a second sheet at about eight stops a car.
- On the circuit, the leaders can be drawn driving past the safety car. The forecast's figures aren't affected.
- On a phone, dragging the middle of a one-lap caution stretches it. Dragging the number beside it does move it.
- At the very start, the running order can disagree with the grid, if a car is far slower than the one ahead.

REVIEWS.md has inputs for the last three.

## The code

site/src/rules/ is the model, with no vars or views. Start with plan.stet, garage.stet and traffic.stet, which keep the rules, and simulation.stet, which runs a race through them. cheap_stops.stet has Pit under caution, and entries.stet reads typed numbers. regulations.stet states the rules of a whole race for its claims, and rules/proofs/ has their proofs. The proofs/ at the top has those that `stet prove` saved. The files in site/src/ hold the page's state, and site/src/views/ draws it.

The page uses Stet's look, data tables, sortable list and its dragging, undo, dialogs, tabs, toasts, tooltips, shortcuts and icons. It leaves out widgets/range_slider for the caution, since that can't move both ends at once. The comparison is a row of buttons with bars in them, and not a data table, because each of its columns is something to press. Nor are the gap fields, which sit on the timeline's rows. Numbers are typed in a text field with arrows of its own, since the browser's number field drops a colon or a comma without a word.
