# Reviews

## 2027-01-09, of e672fe9

I tried the built page in Chromium.

- 600 generated jobs in whole millimeters, with runs, odd openings and every match, ticked and
  unticked. I compared each strip, skip, roll and trim on the page with a model of my own, and on
  596 of them the fewest rolls and the warning too. All agreed. Bug 3 came from these.
- By hand: inches, odd ways to type a length, long names, a phone's width, a PDF from dark mode,
  Escape and Undo with a drag, two tabs, replacing a job and getting it back, damaged files, and the
  largest job. No work was lost.

"The bare room" below is New, Four bare walls.

### Bugs, worst first

1. **A repeat in tenths of an inch can buy 11 rolls where 7 will do, with no warning.**
   - Input: the bare room, in inches, with a height of `96.5`. Choose the American double roll, an
     allowance of `2`, a straight match and a repeat of `20.1`.
   - Right: 7 rolls. Each of the 21 strips is 100.5 in, which is just five repeats, so none needs a
     skip. Three take 301.5 in, and a roll has 303.9 once a repeat is set aside. README.md promises
     the fewest rolls, or else a warning. It says that such a length is rounded to 1/160 mm, which
     nobody would expect to cost four rolls.
   - Seen: "11 rolls to buy", ticked or not, and no "Fewer rolls may be possible." Each roll gives
     two strips, with "Skip 20 1/8 in." between them, which is a whole repeat. A height of `96.8`
     with a repeat of `12.6` does the same. A height of `97` with `20.2` rightly takes 7.

2. **In inches, the roll that it asks for can be refused too.**
   - Input: the example room, in inches, with a roll length of `100`. The page says that it "takes a
     roll of 125 9/16 in". Type `125 9/16`.
   - Right: the length that it names is enough, as in the ticket's case 7. It takes 319 cm, which is
     125.59 in, so that's 125 5/8.
   - Seen: "These rolls are too short", and again that it "takes a roll of 125 9/16 in", which is
     what the field holds. `125 5/8` is accepted.

3. **She's told to hang a strip against one that's across an archway.**
   - Input: the bare room. On Wall 1, add a door, with a height of `240`, and `150` from the left.
   - Right: strip 24 is hung to a plumb line. The door goes from floor to ceiling, and the join with
     strip 23 lies inside it, so there's no edge to hang against. With the door at `157`, the page
     does say "Hang to a plumb line" for the strip that hangs in that same place.
   - Seen: "Hang to the left of strip 23. Trim round the door." Strip 23 has been trimmed to 1.5 cm
     by then, and is on the far side of the 86 cm opening.

### Known gaps, for the owner to decide

README.md gives each of these, and I saw each one.

- **Hanging order can cost rolls, and the page doesn't say that it's the cause.** The example room
  takes 9 ticked and 8 unticked. The only sign is "Fewer rolls may be possible.", which also means
  that a job is too large to settle.
- **A plan can have no paper to spare.** Paper only Wall 1 of the bare room, 424 wide, with a free
  match, a roll of 1000 and a join centered. It takes 2 rolls, each with "perhaps nothing left", and
  8 strips with no width to spare. A crooked corner or a short roll would leave her a strip short.
- **A narrow piece between two frames isn't a sliver.** On Wall 1 of the bare room, windows at 100
  and 223 leave 3 cm of paper between them, and nothing is said of it.
- **The largest job took 57 s to open,** with 21,425 strips. No real room is near that: 24 bare
  walls of 20 m took 2 s.

## 2027-01-09, of ce56a3d

The code is as it was, so the three bugs above are still open. I tried the built page in Chromium,
where that review hadn't looked.

- Leaving a field without Enter, by mouse and by touch, at five screen sizes. Bugs 4, 5 and 8 came
  from this.
- 250 generated jobs in sixteenths of an inch, with runs, and rolls of up to 100 m. Each length, skip
  and motif in the cutting order agreed with a model of my own, and each roll held its strips. I
  didn't check these for the fewest rolls. All 128 slides that I took left the slivers they promised.
- 980 random clicks, drags, keys and entries, in 14 sittings, each then undone, redone and reloaded.
  There was no error, and every step came back the same.
- By hand: touch drags, a second finger, a screen 320 wide, full storage, a stored job from a newer
  page, one from the oldest, opening a file twice, Back after another tab's change, and PDFs of a
  hall and of a door that doesn't fit. All were right.

### Bugs, worst first

4. **A length that's refused can be dropped without a word, and she buys 9 rolls for 14.**
   - Input: the bare room. Type `3.1` for "Height to paper", meaning meters, and click the Paper tab
     without pressing Enter. It's the same on a phone.
   - Right: she's told that "3.1" won't do, as she is after Enter. README.md says that a measurement
     is kept once its field is left, so silence means that it was. At 310 cm it takes 14 rolls.
   - Seen: no message, then or back under Room. The height is still 240, with "9 rolls to buy". A
     roll length of `8.2` and then "Motif & seam" also leaves 9 for 14. In inches, a wall's width of
     `17'-6"` and then a click on Wall 2 is dropped too. If she clicks Print instead, "buy 9 rolls"
     is sent to print before the message appears.

5. **The click after a measurement is often lost, so the next one overwrites the wrong wall.**
   - Input: the bare room, in a window of 1400 by 900. Type `520` for Wall 1's width. Without
     pressing Enter, click the middle of Wall 2 under "Walls, left to right". Type `350` for the
     width, and press Enter.
   - Right: Wall 1 is 520 and Wall 2 is 350. This is the ordinary way to enter a room.
   - Seen: the form jumps 18 pixels as the button is pressed, and Wall 1 stays chosen. So Wall 1 ends
     up 350, Wall 2 is still 300, and the 520 is gone. "Add the next wall" and "Add a door" are lost
     in the same way, and so is the Paper tab after a height of `280`. The first three were also lost
     at 1920 by 1000, at 1366 by 700, and by touch at 1024 by 768, but not on a phone.

6. **A roll's width in tenths of an inch buys a roll for two strips that cover nothing.** It's like
   bug 1, but across the wall, so a cure for the repeat alone would leave it.
   - Input: the bare room, in inches. Make Wall 1 `138` wide, paper only that wall, and give the roll
     a width of `27.6`, which is how 70 cm is labeled.
   - Right: 5 strips and 2 rolls, since five widths are just 138. That's what `138 1/8` with `27 5/8`
     gives.
   - Seen: 7 strips and 3 rolls, with two slivers of "0 in". Strip 4 says "Trim 27 5/8 in off its
     right side at the corner.", which is all of it.

7. **Ctrl+Z in a field can take back an older measurement, and keep the last one.**
   - Input: the bare room. Enter a height of `310`. Choose Wall 2, and enter a width of `350`. Choose
     Wall 3, click in its width, press Ctrl+Z, and leave the field that you're then in.
   - Right: Wall 2 is 300 again, as with the Undo button, or else nothing changes.
   - Seen: the cursor jumps to the height, which goes back to 240. Wall 2 is still 350, and 14 rolls
     become 10.

8. **The first drag after typing does nothing.**
   - Input: the example room. Type `150` for "Up the wall", and without pressing Enter, drag Start or
     Finish.
   - Right: the flag follows the pointer.
   - Seen: it stays where it was. A second drag works.

9. **With Start near the seam, it says that no slide helps when one does.**
   - Input: the bare room, with walls of 420, 310, 420 and 310. Drag Start to Wall 1, and enter `0`
     for "Along its wall", so that she starts and finishes in one corner.
   - Right: a slide of some 35 cm to the right, or no verdict. At 35, 40 and 46 along, the page itself
     finds no slivers.
   - Seen: a sliver of 2.5 cm, and "Sliding the strips won't safely leave fewer."

### Known gaps, for the owner to decide

I saw each of these. None breaks a rule in README.md.

- **In inches, a length that the page filled in isn't quite what its field shows.** In the bare room,
  enter a height of `96`, add a window, and make it `64 1/2` high. Its bottom shows 31 1/2, so it
  seems to reach the ceiling, but strip 23 "goes above the window", on 0.1 mm of wall. Typing
  `31 1/2` again removes that strip. README.md only gives that advice for old jobs.
- **A strip can be cut for a place that has no wall.** Paper only Wall 1 of the bare room, with two
  doors that are 150 wide and 240 high, at 50 and 200. Strip 1, the plumb strip, is 250 cm long and
  lies wholly in the doorway. Entered as one door of 300, there's no such strip.
- **A suggested slide can cost a roll,** and its button doesn't say so. That was so for 2 of the 128.
