# Race Stint Editor

This page helps a strategist on the pit wall decide when to stop for tires. It has a timeline of stints, the runs between tire changes, for our two cars and eight rivals. Split a stint or move a stop, and it reruns the race, and shows the traffic that the car would rejoin. It runs in the browser with no server, and saves your race there.

It's written in Stet, whose pages are experimental, and it has only been tried in Chromium.

## Win the example race

Start the page, which needs Node 22.15 or later, and open http://127.0.0.1:8080.

    stet run --watch

1. The page opens on a race of 44 laps, in which Okafor finishes seventh, at `P7 +30.0`. If it has a race of yours instead, press **Start over**, and click his stop on lap 26.
2. Read the Pit stop tab. It says "Okafor stops on lap 26 from P3 for S2 and rejoins P9". Tanaka is just ahead and can't be passed, so Okafor is "Held up for 18 laps, losing 26.8 s, behind Tanaka."
3. Beside that, **Earlier or later** says "Best is 1 lap later: P1, 27.3 s faster." Press lap **27**. Okafor is now fast enough to pass Tanaka, and his row ends in `P1 wins`.
4. Press **Print plan**, and then **Print**. The plan says "Okafor starts P3 and finishes P1", and gives our stints, the gaps after each, and the likely result.

From there, point at any stint to preview a stop, and click to make it. You can drag a stop, the caution or either of its ends, and scrub the ruler or press Play to move the field round the circuit. The other tabs chart the gaps, and hold the tire sets and the race's setup. During a real race, keep **Laps run** up to date and type the real gaps beside the cars. Press `?` for help and a list of the keys.

## How a race is timed

The cars leave the grid 0.4 s apart. A lap takes 80 s, plus the car's pace, the set's pace, and the set's wear for each lap of its age. There's no fuel effect and no chance. A car passes another only if it's faster on that lap by the chosen advantage, and otherwise follows 0.4 s behind.

A stop costs the pit lane, the tire change and any wait, since teammates share one box and eight sets. Under caution nobody passes, and the pit lane costs half as much. The leader then laps in 110 s, and the others in 92 s until they reach the queue.

## What's proved, and what's only tested

`stet prove` checks the proofs, and `stet test` runs the tests, many of which need Chromium.

Every forecast is proved to be timed as above, to keep rules 1 to 6 below, and to end without a panic. It begins from the grid, or at the gaps of the last lap that's run. These are proved too:

- **An edit does just what it says, or is refused and changes nothing.** Editing a stint changes only that stint, and editing a stop only the stints beside it. An edit is refused only if its set isn't free or is no change of tires, if it would change the past or take a stop onto or past another, or if there's no such lap, stop or grid slot.
- **No edit changes the past,** as rule 7 says, and a newly run lap gets the forecast's gaps.
- **Pit under caution** takes the right lap, brings in just the due cars whose sets are free, and keeps rule 9. Its button, its notices, saving and Undo are only tested.
- **A split that's offered is accepted,** and one is offered whenever the car can stop there and any set would do.
- **A nearby lap is called possible** just when moving the stop there would be accepted, and none has better figures than the one that's called best. The figures themselves are only tested.
- **The order at the end of a lap** goes by the cars' times, with each car in it once.
- **The printed plan's runs with less and more wear** change nothing else about the race.
- **The selection stays on its lap** while the car has a stop there, and otherwise keeps its place among the stops. The rest of rule 12 is only tested: telling the selection of each change, following a stop that's moved, and the keyboard's focus.

Of that list, only edits and Pit under caution are proved never to panic.

Everything else is only tested, including rules 8, 10 and 11 and all that the page draws. Races made at random, from the grid and under way, check the rejoin preview, the nearby laps' figures, the circuit, the gap chart and the printed plan. Random races from the grid also check rule 8, the choice of a split's set, how far a stop slides, and that no result depends on a car's name or row. Races made by hand check the fields, the keys, dragging, Undo and saving. That a save outlasts a killed browser has only been tried by hand.

## The rules that must always hold

Rules 1 to 6 hold from the entered gaps onward, so what they say about time covers only the laps to come.

1. **Each car's stints add up to exactly the race's laps.** Every car runs every lap, and stops on just the laps that its plan says.
2. **A tire set is never on two cars at once.** No plan has it on both on the same lap, or on laps next to each other. Work never starts on fitting it until the teammate has left the box without it, even if they're laps apart.
3. **A reused set keeps its wear.** Its age is its laps before the race, plus its earlier laps on both cars. Each lap pays for that age and no other wear, and none is quicker than its pace.
4. **When teammates stop together, the second waits until the first has left.** The first to arrive is served first, unless it's a lap or more ahead and needs a set that its teammate has yet to finish with. Work starts as a car arrives, or else the moment that its teammate leaves.
5. **Passing takes the chosen advantage.** Stops aside, a car ends a lap at least 0.4 s behind every car that began it ahead, unless the flag is green and it's faster than that one by the advantage. Under green, it loses time only to a car that it can't pass, and the race names that car.
6. **A caution bunches up the field.** Stops aside, on each of its laps a car whose pace is 92 s or better either ends 0.4 s behind a car that was ahead, or gains at least 18 s on the leader.
7. **Laps that are run keep their stints and gaps, and the grid stays.** The exceptions are lowering Laps run, typing the last lap's gaps, and Undo, Redo and Start over, which replace the whole race.
8. **Raising Laps run changes no position or gap** that's forecast at the planned wear, provided that each team's cars are within 80 s at the new lap.
9. **Pit under caution changes nothing but the lap of one stop** for each car that its notice names as brought in. A press is saved as one step of Undo, and a second straight after it changes nothing.
10. **A typed number is taken as typed,** or is refused with a notice and changes nothing.
11. **Undo's keys never change a field that you're not in,** except as the Undo and Redo buttons would.
12. **Adding or removing another stop never changes which stop the keys move,** unless you select the new one.

## The other rules

### On the circuit

- Lapped cars give way. A car that may pass one car of a train, but not the next, ends the lap level with it.
- A dead heat goes to the car that was faster on that lap, and then to the better grid slot. A lap that's run keeps the paces that were forecast for it, so no later edit can reorder it.
- There's at most one caution, and it covers the same lap numbers for every car. So a car that's a lap down drives past the safety car, and may pay in full for a stop while the circuit shows Caution.
- Under caution, a car whose own pace is over 92 s closes up more slowly, and one over 110 s not at all. The cars behind it stay there.
- A set is free or not by lap numbers. So a car that's a lap or more ahead can come in for one that its teammate still has, and waits for as long as it takes. The preview and the printed plan give the wait.

### Editing and comparing

- A stop has to change the set. A split takes the free set that costs the team least in pace, wear and waiting, leaving traffic aside, and the Pit stop tab lets you pick another.
- Removing a stop keeps the earlier set if it's free for that long and differs from the next stint's, or else the later one, and is refused if neither will do. It never removes a second stop.
- A new distance stretches or cuts the stints, drops the stops past the flag, and brings forward a caution that no longer fits. Neither that nor Start over asks first.
- Earlier or later tries up to four laps either way. The best has the best finish, and then the shortest race. Rivals don't react to it.
- While you point at a stint, the gap chart shows the race with that split, where the car's line is dotted. Its present line stays for comparison, and the scale grows if a line needs room.
- The printed plan also runs the race with every set wearing 20% less and 20% more, rounded down to a millisecond a lap. Wear stops at 0.6 s a lap, so the page takes no more than 0.5 s.
- The last 200 changes can be undone, until the page is reloaded or another tab makes one.
- A save outlasts a crash of the browser. If it breaks the rules for plans, the example is shown, with no notice.

### A race that's under way

Laps run is from 0 to one less than the distance, and is 0 after Start over or in a save that lacks it. Call it N: laps 1 to N are over, with any stop at the end of lap N.

- Each lap that's run keeps ten gaps, counting any stop on it. Raising N fills them from the forecast, unrounded, even if they're over 999 s. Lowering N forgets the later laps' gaps.
- Lap N's gaps can be typed over, in plain seconds from 0 to 999, so 65.2 and not 1:05.2. Typing one changes no other, and the smallest leads.
- The forecast begins lap N+1 at those gaps, on tires that keep their age. Pace, tire figures, race conditions and the caution affect only the laps after N.
- A stop that's been made holds nobody up, even if the car is too far behind to have made it yet. Every box is free, and every set that came off by lap N is in the garage. So if teammates are over 80 s apart, raising N can drop a wait that had been forecast.
- Once N is above 0, an edit is refused with a notice if it would change the grid, a stop up to lap N or the set on a lap up to N+1, or shorten the race to N laps or fewer. So removing the next stop keeps the set that's on the car, or is refused.
- Add a caution puts it on the next three laps, or as many as remain. When N is 0, it goes to half distance.
- Gaps don't say where a car was before it ended lap N. The circuit brings it up to the line at 80 s a lap, on its set for lap N+1, and the rejoin preview leaves it out while it's a whole lap short of there.

### Pit under caution

- The pit lap is the caution's first lap that has yet to be run. The button is disabled if there's none.
- Any car, ours or a rival, is due if it has no stop on the caution's laps, run or not, and its first stop after them is at most ten laps after the pit lap.
- A press moves each due car's stop to the pit lap, for the same set. Afterward it's an ordinary stop, which doesn't follow the caution.
- A due car stays out if its teammate has that set at any time from the pit lap until the planned stop, even if the teammate comes in too.
- A notice gives the lap and the cars that were brought in. If there are none it says so, and there's nothing to undo. A second notice says who was left out, and for which set.

### Fields, keys and clicks

- A number may have a plus sign, and its unit after it, as in 1.5 s or 24 laps. Its decimal mark is a point, or that of the browser's language, so 12,5 is read in German and refused in English. Minutes, "1 LAP" as a gap, and a fourth decimal are refused.
- The up and down keys step a field from what's typed in it. A step past its limit is refused, as an entry would be.
- The arrow keys move a stop or the caution, Delete or Backspace removes it, and Enter selects a stop.
- Ctrl+Z and Ctrl+Shift+Z are Undo and Redo, even in a field, and the browser's own are turned off. But if the field has text other than its saved number, Ctrl+Z drops that entry for good, and Ctrl+Shift+Z does nothing.
- No shortcut works in a dialog, or while a stop or the caution is held. While a slider or a car on the grid is held, only Undo's keys do nothing.
- A stop stays selected, and its controls keep the focus, while its car has a stop on that lap or while it's only moved. If it goes, the stop that's now in its place is selected, or else the last, and that one stays selected even through Undo. Choosing another car selects its stop in the same place.
- A double click or a held Enter counts once on a nearby lap, a stop's ×, the scissors, and the caution's Add and Remove. So does a longer row of clicks, as the browser counts them, and a held Delete, Backspace or S. On Undo, Redo and the buttons that step a lap every click counts, and a held arrow repeats.

## Known limits

An earlier caution isn't remembered, so lowering Laps run past it and raising it again reruns its laps under green. The printed plan takes a second sheet at about eight stops a car.

There are also three open bugs, none of which affects a forecast's figures. Each input starts from the example race.

- **The leaders can be drawn driving past the safety car.** Set Laps run to 24, remove the caution and add one. Type 30 as the gap of every car but Moreau and Reyes, press Pit under caution, and scrub to four fifths of the way through lap 25. Those two are a corner ahead of the safety car.
- **On a phone, dragging a one-lap caution stretches it.** At a width of 390 px, make the caution lap 9 alone, and drag the middle of its band eight laps to the right. It's on 9–17, and not on 17. Dragging the number beside it does move it.
- **At the very start, the running order can disagree with the grid.** Set Duarte's pace to 5, and give Marlin's H2 a pace of 5, a wear of 0.2 and an age of 30. Scrub to the start. Duarte is ninth and Haddad tenth, though the grid has them the other way round.

## The code

site/src/rules/ is the model, with no vars or views. Start with plan.stet, garage.stet and traffic.stet, which keep the rules, and simulation.stet, which runs a race through them. scenario.stet is what's saved, and its parts in scenario/ have the pace, the edits and the refusals. regulations.stet states the rules of a whole race for the claims, and rules/proofs/ has their proofs. The proofs/ at the top has those that `stet prove` saved. Never merge a spec function or a test's model with the code that it checks, since one slip would then change both.

The files in site/src/ hold the page's state, and site/src/views/ draws it. Among them, commands.stet has the shortcuts, drags.stet says which keys wait for a drag, presses.stet makes one gesture count once, and focus.stet keeps the focus with its stop. Tests are beside the file that they test, and share helpers.tests and rules/fixtures.tests.

The page uses Stet's look, data tables, sortable list and its dragging, undo, dialogs, tabs, toasts, tooltips, shortcuts and icons. It leaves out widgets/range_slider for the caution, since that can't move both ends at once. The comparison isn't a data table, because each of its columns is something to press, and nor are the gap fields, which sit on the timeline's rows. Numbers are typed in a text field with arrows of its own, since the browser's number field drops a colon or a comma without a word.
