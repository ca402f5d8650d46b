# Reviews

## 2027-01-09, after Pit under caution

I found no wrong forecast and no lost save. There are three small bugs, all in what's drawn or dragged. Each case below starts from the example race.

### What I tried

All of it was on the served page, in Chromium.

- 200 random races of 10 to 78 laps, most of them under way, with level gaps and gaps up to 999 s. A separate model agreed with every finish, every press and its notices, a second press, Undo, and the next lap's gaps. In 129 a press brought cars in, and in 39 it left one out.
- Odd entries in the gap and wear fields, an entry that's still being typed at a drag, a click or Ctrl+P, shortcuts inside dialogs, and edits to the past.
- Two tabs, Back, a killed browser, full storage, and saves that break a rule.
- Touch at 390 px, printing to PDF, and 78 laps with every car stopping on every lap, where nothing that I pressed took over half a second.

### Bugs, worst first

1. **The leaders drive past the safety car on the circuit.**
   - Input: set Laps run to 24, remove the caution and add one (25–27). Type 30 as the gap of every car but Moreau and Reyes. Press Pit under caution, and scrub to four fifths of the way through lap 25.
   - Right: the safety car is just ahead of Moreau, who leads and has yet to pit. Help says that under caution nobody passes, and README.md lets only a car that's a lap down drive past it.
   - Seen: Moreau and Reyes are at the last corner, and the safety car is a corner behind them. With no gaps typed, at Laps run 30 with a caution on 31–33, Moreau is drawn on top of it at the same point of lap 31. The forecast's figures aren't affected.
2. **On a phone, dragging a one-lap caution stretches it.**
   - Input: at 390 px, set Laps run to 24, and make the caution lap 25 alone. Drag the middle of its band eight laps to the right.
   - Right: the caution is on lap 33, as it is at 768 and 1440 px. README.md has dragging the caution and dragging its ends as different things.
   - Seen: it's on 25–33. The same happens at Laps run 0, and at 78 laps. Dragging the number beside the band does move it.
3. **At the start, the running order can disagree with the grid.**
   - Input: set Duarte's pace to 5. Give Marlin's H2 a pace of 5, a wear of 0.2 and an age of 30. Scrub to the very start.
   - Right: Haddad is ninth at +3.2 and Duarte tenth at +3.6, as on the grid. Duarte is far the slower, and passes nobody.
   - Seen: Duarte is ninth at +3.0, and Haddad tenth at +3.1.

### For the owner to decide

README.md names the first five of these gaps. In the first three, Lindqvist's last stint has been changed to M1, which Okafor has until lap 26.

1. **Should a press bring a car in for a set that it must wait for?** At Laps run 24, type 200 as Okafor's gap, put the caution on 27–29, and press. The notice says only that Lindqvist and Moreau were brought in. Lindqvist waits 95.4 s for M1, and goes from +12.6 at the flag to +93.4. The wait shows in that stop's preview.
2. **Should raising Laps run drop such a wait without a word?** Go on from there, and raise it to 26. The wait is gone, and Lindqvist goes from P9 at +93.4 to P6 at +29.9, though Okafor's finish is unchanged.
3. **Should a due car take another set, if its own isn't free?** This is README.md's open question. At 24, with the caution on 25–27, Lindqvist is left out and finishes P10 at +41.9. On the unused M3, Lindqvist would come in and finish P8 at +32.1. At 23, with the caution on 23–25, the notice says that a teammate "still needs" M1, though the same press takes it off Okafor.
4. **Should the page warn before it drops work?** At 24, type a gap, and then enter 2 and 24 as Laps run: the gap is the forecast's again. Home and then End on Race distance drops every stop after lap 9. Neither gives a notice, and after a reload Undo can't bring them back.
5. **Should a lapped car get the cheap stop while the caution is out?** At 23, put the caution on 25–27, type 100 as Okafor's gap, and move his stop to 24. The circuit shows Caution as he rejoins, but the stop isn't priced as under caution.
6. **Should a double click remove two stops?** On the × beside Okafor's Lap 9 it removes lap 26 as well, whose × slides under the pointer. Holding Delete on the stop does the same. Undo brings them back.
7. **Is "one sheet" a limit?** The printed plan fits one Letter page with seven stops for each of our cars, and takes two with eight.
