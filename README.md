# Wallpaper Drop Planner

Patterned wallpaper almost never meets itself after going round a room. This page unrolls the room,
lets you slide the strips about on it, and tells you how many rolls to buy and how to cut them. It
runs in the browser, with no server.

1. Under **Room**, enter the walls from left to right, with their doors, windows and fireplaces.
   Untick **Paper this wall** on any that you're leaving out, or press **Paper only this wall**.
2. Under **Paper**, copy the roll's size, repeat and match from its label.
3. Drag the yellow **Start** strip to center a motif, and its ring to raise or lower the pattern.
   Drag the pink **Finish** seam to where the mismatch won't be seen. Slivers show in orange, and
   the page suggests a slide that leaves fewer, if it finds one.
4. **Print** the picture, with the numbered cutting and hanging orders.

A drag snaps to middles, corners and frames unless Alt is held, and Escape abandons it. The arrow
keys move any flag by 1 cm, or by 10 with Shift, and then the seam snaps from within 5 mm.
Lengths may be typed as `245`, `2.45 m`, `20 1/2` or `8' 6"`.

Where a wall has several openings of one kind that fit, they're numbered from the left, as in
"window 2 on Wall 1". If left edges tie, the lower comes first, and then the one entered first.

The job is kept in the browser, and **Save** and **Open** keep others in files. **New** and **Open**
ask before they replace it, unless it's an untouched example or has just been saved or opened.

It's written in Stet, whose pages are experimental. It has only been tried in Chromium.

    stet run --watch    # serves it at http://127.0.0.1:8080
    stet prove
    stet test
    stet release        # writes the site to site/dist

## Papering only some of the walls

- At least one wall stays papered, so the only one that is can't be left out or removed. A new wall
  is papered if the one before it is. A wall that's left out keeps its measurements, and is drawn
  plain.
- Once any wall is left out, neighboring papered walls form a **run**, which may go on from the last
  wall to the first. The pattern carries round the corners within a run, and strips are trimmed at
  its ends. There's no finishing seam until every wall is papered again, when it's where it was.
- Runs are hung in the order of their leftmost walls' numbers. Each begins at a plumb line with its
  starting strip, and goes right and then left. Strip numbers carry on from run to run, and all the
  runs share one cutting list.
- Slivers are only found on papered walls. A run's end isn't a join, even if no trimming is needed.
- While a wall is left out, "Round the room" is "Width to paper", which adds up the papered walls,
  and the printout gives each run's walls and where its motif is.
- Jobs that were saved before walls could be left out open with every wall papered. A copy of the
  page from before then can't read a job that this one saves.

### Each run's Start

- Each run has its own Start, which moves only that run's strips and stops at its ends. The motif's
  height is shared by all of them.
- If the motif is split along the roll's edges, and a Start is at its run's right end, the starting
  strip is the one to the left of it.
- A suggested slide counts that run's slivers, and keeps the Start at least 5 mm inside the run.
  Near one end, it looks further the other way.
- A Start is dropped when its wall is left out, or is removed from a run. A run with none gets one,
  centered on its widest wall. When runs merge, the oldest Start stays. Either tie goes to the
  lower-numbered wall. Starts that one change made are the same age, and moving one doesn't make it
  any younger.

### Centering a join

- Where the motif is in the middle of the roll, each "Center on" button has a twin, such as "Center
  a join on Wall 1", in whole rooms too. It puts the motif half a roll's width to the right of that
  middle, and isn't offered if that's past the run's end.
- In a whole room, the finishing seam may lie between that middle and the motif. Then no join falls
  there, and the page says that the seam is in the way.

## Typing

A length that you type is either kept, in the field where you typed it, or you're told that it
wasn't.

- It's taken when you press Enter, leave the field, start a drag or reload. A click or a tap that
  leaves a field takes it as you let go, and then acts on what you pressed. Names do the same.
- A refusal shows under its field. Once that's out of view, a message also names the field, what you
  typed and the length that stands. It stays until you dismiss it or enter a good length there. F8
  takes the keyboard to it. It follows its wall or opening, and says so if that's removed.
- A refusal that has only shown under its field also goes when you later change that length in
  another way, as by a drag.
- **Print** doesn't print on the click that brings up a refusal, and the browser asks before a
  reload that does.
- In a field with typing that you haven't entered, Ctrl+Z takes back all of that typing and nothing
  else, and Ctrl+Shift+Z or Ctrl+Y straight afterward brings it back. While there's typing, those
  two do nothing. Otherwise the keys do what the Undo and Redo buttons do.

## Lengths

- A length that's typed in whole millimeters, or whole sixteenths or hundredths of an inch, counts
  as exactly that, in any mix. Middles and half drops are exact too, so a roll of 68.5 cm has its
  joins on half millimeters.
- **Anything finer, such as 32 1/3 in, may be rounded** to a tick of 1/4000 mm. If that
  leaves an opening within 1/160 mm of the corner or the ceiling, it's made flush.
- A limit may be typed as it's shown, or to within 1/320 mm, so 39.37 in will do for a meter.
- Figures are shown to the nearest millimeter or sixteenth. Showing them, switching units, saving
  and opening change no length. A skip, a trim or a mismatch that would be shown as 0 isn't
  mentioned, and a motif that's within 1/32 in of a middle is said to be centered.
- **Jobs that were saved before lengths were exact still open,** from the browser or a file, with
  the whole millimeters that they hold. The page doesn't guess what was typed, so a wall that was
  typed as 104 in is still 2642 mm. To make such a job exact, type each length again, even where it
  looks right. An opening that reaches the ceiling or a corner may not fit until you've typed its
  own lengths too.
- **So do jobs that were saved before hundredths were exact,** with each length to the 1/160 mm that
  it was rounded to. A repeat of 20.1 in shows as 20 1/8 either way, and is exact once you type 20.1
  again. A copy of the page from before then can't read a job that this one saves.

## Hanging

A strip is hung against another only if some part of their join has paper on both sides. If the
whole join lies in openings, or along their sides, the strip is hung to a plumb line.

## Cutting in hanging order

To work with one roll open at a time, tick **Cut in hanging order**, above the cutting list.

- Strip 1 is cut first, then strip 2, and so on from run to run. Each comes from the open roll if it
  fits there after its skip, even exactly. Otherwise it begins the next roll, and what's left of the
  earlier one isn't used.
- Ticking it changes no strip. Skips, the repeat that's set aside, what's left on each roll and the
  refusal of rolls that are too short are worked out in the same way, ticked or not.
- The rolls to buy, "From roll" and the printout follow this list. The cutting order says "The
  strips are cut in the order that they're hung.", in print too. The checkbox isn't printed.
- **It can take more rolls.** The page says "Fewer rolls may be possible." if the unticked list
  takes fewer, or if the job is too large to settle. Untick the box to compare.
- The choice is part of the job, so Undo, a reload, Save and Open keep it, and an example that's
  been ticked is no longer untouched. New jobs, and those that were saved before, open unticked. A
  copy of the page that has no such box drops the choice.
- On a phone, each instruction in the hanging order has the full width of its card.

## The fewest rolls

- Unless it's cut in hanging order, the cutting list takes the fewest rolls that the rules for
  cutting allow, for the strips as you've placed them. One repeat of each roll is still set aside,
  and the motif and the seam aren't moved.
- Two quick orders are tried first, and the better one is kept unless a search saves a roll.
- **The search has a limit of 12 million steps.** Strips of one length that start at one place in
  the pattern are one kind. Add 1 to the number of strips of each kind, multiply those together, and
  multiply by the square of the number of kinds. That's enough for a room of about 5 m by 4.5 with a
  chimney breast, a door and a window, in a standard roll. A half drop with two windows at different
  heights may be over it.
- A larger job is still settled if its longer strips alone need every roll, and it takes at most a
  million steps to find that. Otherwise it keeps the quick order, and the page says "Fewer rolls may
  be possible." beside the count and in print.
- No clock is used, so the same job always gives the same list, in the middle of a drag too. Most
  rooms are settled in under a millisecond. A search at the limit took about 30 ms in Chromium.

## The rules that it keeps

### Proved

These hold for every job that the page accepts, and making its plan never crashes or loops forever.
They're the claims in [plan.stet](site/src/rules/plan.stet). Places on the walls are defined from
the job's measurements, in [measured.stet](site/src/rules/measured.stet), which calls none of the
planner's functions.

- **Neighboring strips match in pattern everywhere except at the finishing seam that you chose.**
  If any wall is left out, there's no seam, and they all match. They meet at the roll's edges, and
  each is cut so that its motifs are level with its neighbor's, or half a repeat off in a half drop.
  A free match has no motifs to line up.
- **Each run's main motif is centered where its Start is, and all are at one height.** A whole room
  is one run. Every strip carries on its run's pattern, even past an opening that reaches the
  ceiling. If you lower the ceiling past the motif, the motif comes down with it. If you shorten its
  wall past it, it's at the wall's end.
- **Every strip comes whole from one roll, with its trimming allowance at both ends.** None has to
  be wider than the roll. Each is in the cutting list once, at a place on the roll where the pattern
  is right for it, and no two share any paper. They fit wherever in the pattern a roll begins.
- **The rolls are only called too short if some strip won't fit on one,** after a repeat is set
  aside. A free match sets none aside.
- **No drop is pieced together.** Each end of a strip is at the ceiling, at the baseboard, or at an
  opening that takes up its whole width.
- **The number of rolls to buy is exactly the number that the cutting list uses.** Each cut is
  listed under its own roll, no roll is listed empty, and what's said to be left on one isn't needed
  for a strip ([cutting_order.stet](site/src/rules/cutting_order.stet)).
- **Unless the page says that fewer may be possible, no way of cutting your strips by these rules
  takes fewer rolls,** in hanging order or not. That the search's list takes as few as it expected
  is checked on every call. If it didn't, the page would say that fewer may be possible.
- **With "Cut in hanging order" unticked, the list never takes more rolls than either quick order.**
  Ticked, it can take more.
- **In hanging order, the strips are cut by their numbers, and you never go back to an earlier
  roll.** A roll is only begun for a strip that wouldn't fit on the open one after its skip.
- **Ticking "Cut in hanging order" changes no strip.** Each keeps its number, its length, its place
  on the wall and its place in the pattern (`order_changes_no_strip`).
- **No papered wall is left bare.** Each point of it is under a strip, or in an opening that you
  measured and that fits its wall.
- **No wall is papered twice,** once the strips are trimmed, and **a wall that you leave out gets no
  paper.**

### Where the proofs stop

They begin with the job's lengths as they're kept, and end with the plan's numbers. Turning what you
type or drag into the job is only tested, and so is turning the plan into words and pictures. The
limits on each measurement are checked when it's typed or a saved job is read.

- **A length that isn't whole millimeters, sixteenths or hundredths may be rounded first,** and the
  proofs are about the rounded one. That can cost rolls, with no warning. With a repeat of 20 1/6
  in, a strip of just six repeats comes out a little too long, so a whole repeat is skipped after
  it. So can a length that an older page rounded, until it's typed again.
- A length that's shown has been rounded up or down, by as much as 0.5 mm, or 1/32 in. So the roll
  that the page asks for, when yours is too short, may itself be a little too short.

### Only tested

- **The printed cutting order.** On ten jobs, each figure is read back from the page, in both units,
  and compared with the plan. Another test cuts the rolls by the page alone.
- **That measuring a left-out wall again changes no strip and no roll.** On generated rooms, those
  walls get other widths and openings, and the strips and both orders have to be just the same.
- **Which Starts are kept, dropped and made** as walls are papered, left out, added and removed.
  They're compared with a slow model. That each run has one is checked on every change.
- **The hanging order, the size of the mismatch, and where the picture has each strip,** on hundreds
  of generated rooms. The order and the picture are tested with walls left out too.
- **Finding slivers.** On generated rooms, they're compared with those found by walking out from
  each corner, frame and the seam, half a millimeter at a time.
- **That no strip is wasted over an opening** that takes up its whole width.
- **That ordinary rooms are settled,** with no word that fewer may be possible. A test has 1,000 of
  them, each with a chimney breast, a door and a window, and counts their fewest rolls by a search
  of its own. Others move the motif and the seam about. In hanging order, 100 of them have to say
  that fewer may be possible just when they are.
- **Which strip each one is hung against.** On generated rooms with archways, each join is looked at
  from both sides, at every millimeter of its height.
- **That typed lengths are exact.** Generated jobs are typed again in hundredths and in sixteenths,
  and their plans have to be in exact proportion. Jobs that older pages saved keep their lengths.
- **That typing is kept, or its refusal is seen.** In Chromium, fields are left for each kind of
  control, by mouse and by touch, and have to give what Enter and a click do. The keys for Undo and
  Redo are compared with a model.
- The suggestions, centering a join, the openings' names, writing lengths, and all else that the page
  draws, saves and does.

## What it takes for granted

- Nobody knows where in the pattern a roll begins, so one repeat of each is set aside. No spare roll
  is added for mistakes, so a roll may be planned to its last centimeter.
- The walls form a closed ring and have one height. The pattern carries on round each corner of a
  run, and is trimmed right at its ends, so the small overlap that a crooked corner needs isn't
  counted. Nor is paper for a window's reveals.
- Every strip is cut at the roll's full width, and a piece that's trimmed off isn't used again. A
  strip is only made shorter where one opening takes up its whole width.
- An opening that doesn't fit on its wall is pointed out and papered over.
- A sliver is a piece under 8 cm wide, between a join and a corner, a frame or the seam, or between
  a frame and a corner. You can change that width. A join right on an outside corner counts too. A
  piece that lies wholly inside one opening doesn't, since no paper hangs there. Nor does one
  between two frames or two corners, unless a join bounds it.
- A room has up to 24 walls of up to 20 m, with 8 openings in each. The time to plan it grows with
  the square of the number of strips. A few thousand take some seconds. The most, about 21,000, keep
  the page from opening for over half a minute, at each visit.
- A measurement is kept once it's entered or its field is left. A browser that crashes may lose the
  last minute's changes.

## The code

- site/src/rules has the types and plain functions, with no page in them. A `Job`'s papered walls
  form runs (runs.stet), each with a Start (starts.stet). Those are laid out in columns
  (layout.stet), which become strips (strips.stet), which are cut from rolls (cutting.stet).
  search.stet finds the fewest rolls, and job_v1.stet to job_v3.stet read the jobs that older pages
  saved. measure.stet names the lengths that can be typed. The lemmas are in the proofs folder.
- site/src/state.stet has the open job, its history and the drag that's under way.
- site/src/entry.stet has what's being typed, and the lengths that were refused.
- site/src/views has the parts of the page, with their styles and tests beside them.

It uses Stet's look, icons, tabs, menus, dialog, toasts, shortcuts, file button, data table and
undo. It leaves out three parts that might have fitted:

- extra/zoomable pans by dragging and by the arrow keys, which here move the strips. A long room
  scrolls sideways instead.
- extra/sortable could reorder the walls, but the room fixes their order, and a new one can be added
  after any other.
- extra/data_table draws the hanging order, but not the cutting order, which is a short numbered
  list under a picture of each roll.
