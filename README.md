# Wallpaper Drop Planner

Patterned wallpaper almost never meets itself after going round a room. This page unrolls the room
and lets you slide the strips about on it, so that you can center the main motif and hide the
mismatch. It tells you how many rolls to buy, and prints a numbered order for cutting and hanging
them. It runs in the browser, with no server.

## Starting it

The page is written in Stet, whose pages are experimental, and it has only been tried in Chromium.
Run the first of these commands in this folder, and open the address that it gives.

    stet run --watch    # serves the page at http://127.0.0.1:8080
    stet test           # runs the tests
    stet prove          # proves the claims
    stet release        # writes the site to site/dist

## Planning a room

The page first opens on an example sitting room. These steps plan a new room of 4.2 m by 3 m, with a
door and a fireplace. Press Enter after each length.

1. Click **New**, and choose **Four bare walls**. The **Room** tab opens with Wall 1 chosen. Walls
   are listed from left to right, as you see them from inside the room.
2. Enter `250` for **Height to paper**, and `420` for **Wall's width**. Under that, click the
   **Door** button, and enter `40` for **From the left**.
3. Click **Wall 3**, enter `420` for its width, and click the **Fireplace** button.
4. Open the **Paper** tab, where you copy the roll's size, repeat and match from its label. Keep the
   European standard roll, choose **Straight match**, and enter `53` for **Pattern repeat**.
5. Open the **Motif & seam** tab. It says of the main motif, "It's 10 cm left of the middle of the
   fireplace." Click **Center on the fireplace**.
6. The finishing seam is where the paper meets itself. The page says, "The pattern misses by 9 cm
   sideways. The seam is 250 cm long here." Click **Over the door**, and it's only 52 cm long.
7. Two slivers show in orange. They're pieces that are too narrow to hang well, such as "6.5 cm by
   the inside corner at the left of Wall 2". The page offers **Slide 15 cm left to leave none**, but
   that would take the motif off center, so leave them.
8. The page now shows 28 strips and **9 rolls to buy**. The cutting order begins with strip 2, which
   is 260 cm long. The hanging order begins with strip 1, which is 155 cm long, and has its left
   edge "183.5 cm along Wall 3". Click **Print** for the picture and both orders.

A "Skip" in the cutting order is paper to waste before that strip, which brings the pattern round to
the right place.

You can also work on the picture. Drag the yellow **Start** strip to slide the pattern, and its ring
to raise or lower it. Drag the pink **Finish** flag to move the seam.

## What is proved

These rules hold for every job that the page accepts, and making its plan never crashes or loops
forever. They're the claims in [plan.stet](site/src/rules/plan.stet) and the files that it leads to.
Places on the walls are defined from your measurements in
[measured.stet](site/src/rules/measured.stet), which calls none of the planner's functions. A
**run** is a stretch of neighboring walls that you're papering, and a whole room is one run.

The [brief](SPEC.md) has three rules.

1. **Neighboring strips match in pattern everywhere except at the finishing seam that you chose.**
   If any wall is left out, there's no seam, and they all match. They meet at the roll's edges, and
   each is cut so that its motifs are level with its neighbor's, or half a repeat off in a half
   drop. A free match has no motifs to line up.
2. **Every strip comes whole from one roll, with its trimming allowance at both ends.** None has to
   be wider than the roll. Each is in the cutting list once, at a place on the roll where the
   pattern is right for it, and no two share any paper. They fit wherever in the pattern a roll
   begins.
3. **The number of rolls to buy is exactly the number that the cutting list uses.** Each cut is
   listed under its own roll, no roll is listed empty, and what's said to be left on one isn't
   needed for a strip ([cutting_order.stet](site/src/rules/cutting_order.stet)).

These are proved of the walls.

- **Each run's main motif is centered where its Start is, and all are at one height.** Every strip
  carries on its run's pattern, even past an opening that reaches the ceiling. If you lower the
  ceiling past the motif, the motif comes down with it. If you shorten its wall past it, it's at the
  wall's end.
- **No papered wall is left bare.** Each point of it is under a strip, or in an opening that you
  measured and that fits its wall.
- **No wall is papered twice** once the strips are trimmed, and **a wall that you leave out gets no
  paper.**
- **No drop is pieced together.** Each end of a strip is at the ceiling, at the baseboard, or at an
  opening that takes up its whole width.

These are proved of the rolls.

- **The rolls are only called too short if some strip won't fit on one,** after a repeat is set
  aside. A free match sets none aside.
- **Unless the page says that fewer may be possible, no way of cutting your strips by these rules
  takes fewer rolls,** in hanging order or not. That the search's list takes as few as it expected
  is checked on every call. If it didn't, the page would say that fewer may be possible.
- **With "Cut in hanging order" unticked, the list never takes more rolls than either of the two
  [quick orders](#the-fewest-rolls).**
- **With it ticked, the strips are cut by their numbers, and you never go back to an earlier roll.**
  Each comes from the open roll if it fits there after its skip, even exactly, and otherwise begins
  the next.
- **Ticking it changes no strip.** Each keeps its number, its length, its place on the wall and its
  place in the pattern.

The proofs begin with the job's lengths as they're kept, after any [rounding](#lengths), and end
with the plan's numbers.

## What is only tested

Turning what you type or drag into the job is only tested, and so is turning the plan into words and
pictures. The limits on each measurement are checked when it's typed or a saved job is read.

- **The printed cutting order** is read back from the page on ten jobs, in both units, and each
  figure is compared with the plan. Another test cuts the rolls by the page alone.
- **The hanging order, the size of the mismatch, and each strip's place in the picture** are tested
  on hundreds of generated rooms. The order and the picture are tested with walls left out too.
- **Which strip each one is hung against** is tested on generated rooms with archways. Each join is
  looked at from both sides, at every millimeter of its height.
- **The slivers** of generated rooms are compared with those found by walking out from each corner,
  frame and the seam, half a millimeter at a time.
- **No strip is wasted over an opening** that takes up its whole width, on generated rooms.
- **Measuring a left-out wall again changes no strip and no roll.** On generated rooms, those walls
  get other widths and openings, and the strips and both orders have to be just the same.
- **The Starts that are kept, dropped and made** as walls are papered, left out, added and removed
  are compared with a slow model. That each run has one is checked on every change.
- **Ordinary rooms are settled,** with no word that fewer rolls may be possible. A test has 1,000 of
  them, each with a chimney breast, a door and a window, and counts their fewest rolls by a search
  of its own. Others move the motif and the seam about. In hanging order, 100 of them have to say
  that fewer may be possible just when they are.
- **Typed lengths are exact.** Generated jobs are typed again in hundredths and in sixteenths, and
  their plans have to be in exact proportion.
- **Typing is kept, or its refusal is seen.** In Chromium, fields are left for each kind of control,
  by mouse and by touch, and have to give what Enter and a click do. The keys for Undo and Redo are
  compared with a model.
- Tests also cover the example above, the suggestions, centering a join, the openings' names,
  writing lengths, old saved jobs, and the rest of what the page draws, saves and does.

## The page's other rules

### The room

- The walls form a closed ring and have one height. A room has up to 24 walls of up to 20 m, with up
  to 8 openings in each.
- An opening that doesn't fit on its wall is pointed out and papered over.
- Where a wall has several openings of one kind that fit, they're numbered from the left, as in
  "window 2 on Wall 1". If left edges tie, the lower comes first, and then the one entered first.

### Papering only some of the walls

- Untick **Paper this wall** to leave a wall out, or click **Paper only this wall**. A wall that's
  left out keeps its measurements, and is drawn plain.
- At least one wall stays papered, so the only one that is can't be left out or removed. A new wall
  is papered if the one before it is.
- A run may go on from the last wall to the first. The pattern carries round the corners within it,
  and strips are trimmed at its ends.
- The finishing seam comes back where it was once every wall is papered again.
- While a wall is left out, "Round the room" becomes "Width to paper", which adds up the papered
  walls, and the printout gives each run's walls and where its motif is.

### The Start and the seam

- A drag snaps to middles, corners and frames unless Alt is held, and Escape abandons it. The arrow
  keys move any flag by 1 cm, or by 10 with Shift, and then the seam snaps from within 5 mm.
- Each run has its own Start, which moves only that run's strips and stops at its ends.
- A Start is dropped when its wall is left out, or is removed from a run. A run with none gets one,
  centered on its widest wall. When runs merge, the oldest Start stays. Either tie goes to the
  lower-numbered wall. Starts that one change made are the same age, and moving one doesn't make it
  any younger.
- If the motif is split along the roll's edges, and a Start is at its run's right end, the starting
  strip is the one to the left of it.
- Where the motif is in the middle of the roll, each "Center on" button has a twin, such as "Center
  a join on Wall 1". It puts the motif half a roll's width to the right of that middle, and isn't
  offered if that's past the run's end. In a whole room, the finishing seam may lie between that
  middle and the motif. Then no join falls there, and the page says that the seam is in the way.

### Slivers

- A sliver is a piece under 8 cm wide, between a join and a corner, a frame or the seam, or between
  a frame and a corner. You can change that width. A join right on an outside corner counts too.
- A piece that lies wholly inside one opening isn't a sliver, since no paper hangs there. Nor is one
  between two frames or two corners, unless a join bounds it.
- Slivers are only found on papered walls. A run's end isn't a join, even if no trimming is needed.
- The page suggests a slide that leaves a run fewer slivers, if it finds one. The slide keeps the
  Start at least 5 mm inside the run, and near one end the page looks further the other way.

### Hanging

- Runs are hung in the order of their leftmost walls' numbers. Each begins at a plumb line with its
  starting strip, and goes right and then left. Strip numbers carry on from run to run.
- A strip is hung against another only if some part of their join has paper on both sides. If the
  whole join lies in openings, or along their sides, the strip is hung to a plumb line.
- On a phone, each instruction in the hanging order has the full width of its card.

### Cutting

- All the runs share one cutting list.
- Nobody knows where in the pattern a roll begins, which is why one repeat of each is set aside.
- Every strip is cut at the roll's full width, and a piece that's trimmed off isn't used again. A
  strip is only made shorter where one opening takes up its whole width.
- To work with one roll open at a time, tick **Cut in hanging order**, above the cutting list. What
  is left of a roll then isn't used once the next is begun. Skips, the repeat that's set aside,
  what's left on each roll and the refusal of rolls that are too short are worked out in the same
  way, ticked or not.
- When it's ticked, the rolls to buy, "From roll" and the printout follow that list. The cutting
  order says "The strips are cut in the order that they're hung.", in print too. The checkbox isn't
  printed.
- Hanging order can take more rolls. The page says "Fewer rolls may be possible." if the unticked
  list takes fewer, so untick the box to compare.
- The choice is part of the job, so Undo, a reload, Save and Open keep it, and an example that's
  been ticked is no longer untouched. A new job opens unticked.

### The fewest rolls

- The page looks for the fewest rolls for the strips as you've placed them. It doesn't move the
  motif or the seam to save one.
- It tries two quick orders first, and keeps the better one unless a search saves a roll.
- The search has a limit of 12 million steps. Strips of one length that start at one place in the
  pattern are one kind. To count the steps, add 1 to the number of strips of each kind, multiply
  those together, and multiply by the square of the number of kinds. The limit is enough for a room
  of about 5 m by 4.5 with a chimney breast, a door and a window, in a standard roll. A half drop
  with two windows at different heights may be over it.
- A larger job is still settled if its longer strips alone need every roll, and it takes at most a
  million steps to find that. Otherwise it keeps the quick order, unless it's cut in hanging order,
  and either way the page says "Fewer rolls may be possible." beside the count and in print.
- No clock is used, so the same job always gives the same list, in the middle of a drag too. Most
  rooms are settled in under a millisecond. A search at the limit took about 30 ms in Chromium.

### Lengths

- You can measure in centimeters or inches, and type a length as `245`, `2.45 m`, `20 1/2` or
  `8' 6"`.
- A length in whole millimeters, or in whole sixteenths or hundredths of an inch, counts as exactly
  that, in any mix. Middles and half drops are exact too, so a roll of 68.5 cm has its joins on half
  millimeters.
- Anything finer, such as 32 1/3 in, may be rounded to a tick of 1/4000 mm. If that leaves an
  opening within 1/160 mm of the corner or the ceiling, it's made flush.
- A limit may be typed as it's shown, or to within 1/320 mm, so 39.37 in will do for a meter.
- Figures are shown to the nearest millimeter or sixteenth. Showing them, switching units, saving
  and opening change no length. A skip, a trim or a mismatch that would be shown as 0 isn't
  mentioned, and a motif that's within 1/32 in of a middle is said to be centered.

### Typing

A length that you type is either kept, in the field where you typed it, or you're told that it
wasn't.

- It's taken when you press Enter, leave the field, start a drag or reload. A click or a tap that
  leaves a field takes it as you let go, and then acts on what you pressed. Names do the same.
- A refusal shows under its field. Once that's out of view, a message also names the field, what you
  typed and the length that stands. It stays until you dismiss it or enter a good length there. F8
  takes the keyboard to it. It follows its wall or opening, and says so if that's removed.
- A refusal that has only shown under its field also goes when you later change that length in
  another way, as by a drag.
- **Print** doesn't print on the click that brings up a refusal, and the browser asks before a
  reload that does.
- In a field with typing that you haven't entered, Ctrl+Z takes back all of that typing and nothing
  else, and Ctrl+Shift+Z or Ctrl+Y straight afterward brings it back. While there's typing, those
  two do nothing. Otherwise the keys do what the Undo and Redo buttons do.

### Keeping jobs

The open job is kept in the browser, and **Save** and **Open** keep others in files. **New** and
**Open** ask before they replace it, unless it's an untouched example or has just been saved or
opened.

Jobs that older versions of the page saved still open, from the browser or a file. An older copy of
the page can't read a job that this one saves.

- A job that doesn't say which walls are papered opens with all of them papered, and one that
  doesn't say how it's cut opens with "Cut in hanging order" unticked.
- An old job keeps its lengths just as they were rounded, and the page doesn't guess what was typed.
  The oldest have whole millimeters, so a wall that was typed as 104 in is 2642 mm. Later ones have
  lengths to 1/160 mm, so a repeat that was typed as 20.1 in isn't quite that, though it shows as
  20 1/8 either way.
- That rounding can cost rolls, with no warning. To make such a job exact, type each length again,
  even where it looks right. An opening that reaches the ceiling or a corner may not fit until
  you've typed its own lengths too.

## Limits

- No spare roll is added for mistakes, so a roll may be planned to its last centimeter. The small
  overlap that a crooked corner needs isn't counted, and nor is paper for a window's reveals.
- With Start near the seam, the page may say that no slide helps when a longer one would.
- A suggested slide can cost a roll.
- Two openings side by side can leave a strip that covers no wall. Entering them as one avoids it.
- In inches, a length that the page filled in is only shown to the nearest sixteenth, so an opening
  that seems to reach the ceiling may get a strip above it until that length is typed.
- A length that's rounded to a tick can cost rolls, with no warning. With a repeat of 20 1/6 in, a
  strip of just six repeats comes out a little too long, so a whole repeat is skipped after it.
- A figure may be shown as much as 0.5 mm or 1/32 in too small. So the roll that the page asks for,
  when yours is too short, may itself be a little too short.
- The time to plan a room grows with the square of the number of strips, and a few thousand take
  some seconds. The most, about 21,000, keep the page from opening for half a minute or more, at
  each visit.
- A browser that crashes may lose the last minute's changes.

## The code

It's all in site/src.

- **rules/** has the types and plain functions, with no page in them. A `Job`'s papered walls form
  runs (runs.stet), each with a Start (starts.stet). A run is divided into columns (layout.stet and
  columns.stet), and its openings are cut out of them (cutouts.stet). That leaves the strips
  (strips.stet), which are cut from rolls (cutting.stet and search.stet). plan.stet puts those
  together, and the lemmas are in rules/proofs. measure.stet names the lengths that can be typed,
  units.stet reads and writes them, and rounding.stet says what's forgiven in them. job_v1.stet to
  job_v3.stet read old saved jobs.
- **state.stet** has the open job, its history and the drag that's under way.
- **typing.stet** has what's being typed, and entry.stet puts that in the job or refuses it.
  refusals.stet keeps the refusals, presses.stet times the entering of a field that a click leaves,
  and undo_keys.stet handles Ctrl+Z. numbering.stet keeps the typing and the refusals with their own
  walls as others come and go.
- **views/** has the parts of the page, with their styles. The words that several of them share are
  in words.stet.

A file's tests are beside it, in a .tests file of the same name. Those that follow a whole job
through the page are in app.tests, some_walls.tests, cut_as_hung.tests, inches.tests and
old_jobs.tests. The page's tests share the helpers in pages.tests, and read the two orders by
orders.tests. Jobs to test with are in rules/helpers.tests and rules/old_jobs.tests.

The page uses Stet's look, icons, tabs, menus, dialog, toasts, shortcuts, file button, data table
and undo. It leaves out three parts that might have fitted.

- extra/zoomable pans by dragging and by the arrow keys, which here move the strips. A long room
  scrolls sideways instead.
- extra/sortable could reorder the walls, but the room fixes their order, and a new one can be added
  after any other.
- extra/data_table draws the hanging order, but not the cutting order, which is a short numbered
  list under a picture of each roll.
