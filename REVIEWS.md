# Reviews

Only the first review's three bugs are still open, and README.md lists them as limits. The second's three are fixed. Of the questions, the owner had the double clicks, the chart's preview and the misread gaps changed, and left the rest as built.

## 2027-01-09, after Pit under caution

I found no wrong forecast and no lost save. There are three small bugs, all in what's drawn or dragged. Each case below starts from the example race.

### What I tried

All of it was on the served page, in Chromium.

- 200 random races of 10 to 78 laps, most of them under way, with level gaps and gaps up to 999 s. A separate model agreed with every finish, every press and its notices, a second press, Undo, and the next lap's gaps. In 129 a press brought cars in, and in 39 it left one out.
- Odd entries in the gap and wear fields, an entry that's still being typed at a drag, a click or Ctrl+P, shortcuts inside dialogs, and edits to the past.
- Two tabs, Back, a killed browser, full storage, and saves that break a rule.
- Touch at 390 px, printing to PDF, and 78 laps with every car stopping on every lap, where nothing that I pressed took over half a second.

### Bugs, worst first

1. **The leaders drive past the safety car on the circuit.**
   - Input: set Laps run to 24, remove the caution and add one (25–27). Type 30 as the gap of every car but Moreau and Reyes. Press Pit under caution, and scrub to four fifths of the way through lap 25.
   - Right: the safety car is just ahead of Moreau, who leads and has yet to pit. Help says that under caution nobody passes, and README.md lets only a car that's a lap down drive past it.
   - Seen: Moreau and Reyes are at the last corner, and the safety car is a corner behind them. With no gaps typed, at Laps run 30 with a caution on 31–33, Moreau is drawn on top of it at the same point of lap 31. The forecast's figures aren't affected.
2. **On a phone, dragging a one-lap caution stretches it.**
   - Input: at 390 px, set Laps run to 24, and make the caution lap 25 alone. Drag the middle of its band eight laps to the right.
   - Right: the caution is on lap 33, as it is at 768 and 1440 px. README.md has dragging the caution and dragging its ends as different things.
   - Seen: it's on 25–33. The same happens at Laps run 0, and at 78 laps. Dragging the number beside the band does move it.
3. **At the start, the running order can disagree with the grid.**
   - Input: set Duarte's pace to 5. Give Marlin's H2 a pace of 5, a wear of 0.2 and an age of 30. Scrub to the very start.
   - Right: Haddad is ninth at +3.2 and Duarte tenth at +3.6, as on the grid. Duarte is far the slower, and passes nobody.
   - Seen: Duarte is ninth at +3.0, and Haddad tenth at +3.1.

### For the owner to decide

README.md names the first five of these gaps. In the first three, Lindqvist's last stint has been changed to M1, which Okafor has until lap 26.

1. **Should a press bring a car in for a set that it must wait for?** At Laps run 24, type 200 as Okafor's gap, put the caution on 27–29, and press. The notice says only that Lindqvist and Moreau were brought in. Lindqvist waits 95.4 s for M1, and goes from +12.6 at the flag to +93.4. The wait shows in that stop's preview.
2. **Should raising Laps run drop such a wait without a word?** Go on from there, and raise it to 26. The wait is gone, and Lindqvist goes from P9 at +93.4 to P6 at +29.9, though Okafor's finish is unchanged.
3. **Should a due car take another set, if its own isn't free?** This is README.md's open question. At 24, with the caution on 25–27, Lindqvist is left out and finishes P10 at +41.9. On the unused M3, Lindqvist would come in and finish P8 at +32.1. At 23, with the caution on 23–25, the notice says that a teammate "still needs" M1, though the same press takes it off Okafor.
4. **Should the page warn before it drops work?** At 24, type a gap, and then enter 2 and 24 as Laps run: the gap is the forecast's again. Home and then End on Race distance drops every stop after lap 9. Neither gives a notice, and after a reload Undo can't bring them back.
5. **Should a lapped car get the cheap stop while the caution is out?** At 23, put the caution on 25–27, type 100 as Okafor's gap, and move his stop to 24. The circuit shows Caution as he rejoins, but the stop isn't priced as under caution.
6. **Should a double click remove two stops?** On the × beside Okafor's Lap 9 it removes lap 26 as well, whose × slides under the pointer. Holding Delete on the stop does the same. Undo brings them back.
7. **Is "one sheet" a limit?** The printed plan fits one Letter page with seven stops for each of our cars, and takes two with eight.

## 2027-01-09, a second review of the same code

I found no wrong forecast. There are three more bugs: the first loses the laps that are run, and the other two are small. Each case starts from the example race, in a newly loaded page.

### What I tried

I looked where the review above didn't, on the built page, in Chromium.

- About 4,800 random clicks, drags, keys and entries, in six long runs with Undo, Redo and reloads among them. After each, a separate model checked the finishes and the open tab: the rejoin preview's places, gaps, holdups and waits, the nearby laps, the gap chart, the sets' ages or the setup. It also checked about 600 printed plans, with their runs at less and more wear. That turned up bug 1 alone.
- Ctrl+Z in a field and during a drag, typing during Play, the grid by mouse and keyboard, the tire menus by keyboard, and Undo's limit of 200.
- Races saved by two older builds, with the older page still open in another tab. Each was read correctly, and the older page didn't overwrite later work.
- All four tabs at six widths from 320 to 2560 px. The page never scrolled sideways.

### Bugs, worst first

1. **Ctrl+Z after typing a gap wipes the laps that are run.**
   - Input: type 24 as Laps run, and press Enter. Remove the caution, add one, and press Pit under caution. Type 12.5 as Okafor's gap, and press Enter. Press Ctrl+Z twice, and click the page's title.
   - Right: the gap goes back to 1.400, and then the four stops go back, leaving Okafor P5 at +1.6 after 24 laps. Help lists Ctrl+Z as Undo, and two clicks on Undo do just that.
   - Seen: the first Ctrl+Z does nothing. The second puts 0 in Laps run, and the click saves it, with no notice. All 24 laps' gaps are gone, the four cars still stop on lap 25, and Okafor is P7 at +27.0. Redo is disabled. The Undo button brings the laps back, but not after a reload.
   - One press can be enough. Type 24, move a stop, click in a gap field, press Ctrl+Z, and click the title: the stop stays moved, and Laps run is 0. Ctrl+Z in the middle of dragging the stop does the same.
2. **The selection jumps to another stop, and the keys then move that one.**
   - Input: remove Okafor's stop on lap 9, and click his stop on lap 26. Press Ctrl+Z, and then the right arrow.
   - Right: he stops on 9 and 27. The stop on 26 was the one chosen, and Undo didn't touch it.
   - Seen: he stops on 10 and 26. It jumps the other way too: with stops on 9, 26 and 36, select 26 and remove 9 by its ×, and the preview is of lap 36.
3. **A previewed split runs off the bottom of the gap chart.**
   - Input: drag the caution to 20–22, open Gaps, and point at lap 17 of Haddad's row.
   - Right: the dotted line shows Haddad rejoining at +53.3, which is what the preview is for.
   - Seen: the chart ends at +40 s, so laps 17 to 19 of the line are cut off.

### For the owner to decide

1. **Should the gap chart preview the other cars too?** In bug 3's case the label says "finishes P4", which is right, but the dotted line ends eighth among the lines. The others are still those of the race without the split, which would cost Okafor 6.9 s.
2. **Should a gap take minutes, or a decimal comma?** At Laps run 24, typing 1:05.2 as Okafor's gap gives 105.2 s, where 65.2 was meant. Likewise 1,5 gives 15. Chromium drops the mark as it's typed, and there's no notice.
3. **Should an earlier caution be remembered?** README.md allows just one, and Help says to lower Laps run to correct a stop. At 24, with the caution moved to 25–27, enter 8 and then 24. Laps 9–11 are rerun under green, and Okafor goes from P5 to P2 with no stop or gap edited.
4. **Should a double click on a nearby lap move the stop twice?** On the best lap, 27, it leaves Okafor's stop on 28, which slides under the pointer. He finishes P2, where 27 wins.
