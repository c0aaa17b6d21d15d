# Reviews

## 2027-01-09, of e672fe9

I tried the built page in Chromium.

- 600 generated jobs in whole millimeters, with runs, odd openings and every match, ticked and
  unticked. I compared each strip, skip, roll and trim on the page with a model of my own, and on
  596 of them the fewest rolls and the warning too. All agreed. Bug 3 came from these.
- By hand: inches, odd ways to type a length, long names, a phone's width, a PDF from dark mode,
  Escape and Undo with a drag, two tabs, replacing a job and getting it back, damaged files, and the
  largest job. No work was lost.

"The bare room" below is New, Four bare walls.

### Bugs, worst first

1. **A repeat in tenths of an inch can buy 11 rolls where 7 will do, with no warning.**
   - Input: the bare room, in inches, with a height of `96.5`. Choose the American double roll, an
     allowance of `2`, a straight match and a repeat of `20.1`.
   - Right: 7 rolls. Each of the 21 strips is 100.5 in, which is just five repeats, so none needs a
     skip. Three take 301.5 in, and a roll has 303.9 once a repeat is set aside. README.md promises
     the fewest rolls, or else a warning. It says that such a length is rounded to 1/160 mm, which
     nobody would expect to cost four rolls.
   - Seen: "11 rolls to buy", ticked or not, and no "Fewer rolls may be possible." Each roll gives
     two strips, with "Skip 20 1/8 in." between them, which is a whole repeat. A height of `96.8`
     with a repeat of `12.6` does the same. A height of `97` with `20.2` rightly takes 7.

2. **In inches, the roll that it asks for can be refused too.**
   - Input: the example room, in inches, with a roll length of `100`. The page says that it "takes a
     roll of 125 9/16 in". Type `125 9/16`.
   - Right: the length that it names is enough, as in the ticket's case 7. It takes 319 cm, which is
     125.59 in, so that's 125 5/8.
   - Seen: "These rolls are too short", and again that it "takes a roll of 125 9/16 in", which is
     what the field holds. `125 5/8` is accepted.

3. **She's told to hang a strip against one that's across an archway.**
   - Input: the bare room. On Wall 1, add a door, with a height of `240`, and `150` from the left.
   - Right: strip 24 is hung to a plumb line. The door goes from floor to ceiling, and the join with
     strip 23 lies inside it, so there's no edge to hang against. With the door at `157`, the page
     does say "Hang to a plumb line" for the strip that hangs in that same place.
   - Seen: "Hang to the left of strip 23. Trim round the door." Strip 23 has been trimmed to 1.5 cm
     by then, and is on the far side of the 86 cm opening.

### Known gaps, for the owner to decide

README.md gives each of these, and I saw each one.

- **Hanging order can cost rolls, and the page doesn't say that it's the cause.** The example room
  takes 9 ticked and 8 unticked. The only sign is "Fewer rolls may be possible.", which also means
  that a job is too large to settle.
- **A plan can have no paper to spare.** Paper only Wall 1 of the bare room, 424 wide, with a free
  match, a roll of 1000 and a join centered. It takes 2 rolls, each with "perhaps nothing left", and
  8 strips with no width to spare. A crooked corner or a short roll would leave her a strip short.
- **A narrow piece between two frames isn't a sliver.** On Wall 1 of the bare room, windows at 100
  and 223 leave 3 cm of paper between them, and nothing is said of it.
- **The largest job took 57 s to open,** with 21,425 strips. No real room is near that: 24 bare
  walls of 20 m took 2 s.
