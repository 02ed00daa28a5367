# Reviews

## 2027-01-09, at d665fb4

**Tried,** on the built page in Chromium, by mouse, keys and touch: odd text in the Par field, the
number fields and the title; Undo and Redo around wins; a save and a link from the build before
chosen pars; links with altered pars, and links opened twice; two tabs that edit, win and delete one
web; full storage; a refused clipboard; and a draft of 26 knots, 19,998 cm wide. On 70 random webs
with four ants, in three windows, nothing touched a ruler's figure. Without a browser, 172 random
wins with Back a knot each came through a link with the same par and the same end to Show me.

Corner is the ticket's web: A (0, 0), B (40, 0), C (40, 30); AB firm, BC soft, AC stiff and clamped;
A points to B, B to C, C to B; winch 18; Pip from A to C with strength 40. Pressing BC at the start
wins it, for a par of 40 s.

### Bugs

1. **Holding Ctrl+Z in the Workshop makes a new edit, and wipes Redo.**
   - Input: win Corner and edit it. Type 12 for the winch, drag B to (45, 0), and drag C to (45, 30).
     Hold Ctrl+Z until the key repeats.
   - Right: the edits are undone newest first, and Redo brings each one back. Either one is undone,
     or all three, which restores "Par 40 s". Three separate presses do go back in order.
   - Seen: C goes back. Then the focus jumps to the winch, which becomes 18 while B stays at (45, 0).
     That's a web that the maker never had, with no par, and it's saved. Redo is disabled, and C's
     move is lost. It then takes three more Undos to get par back.
   - A title goes the same way. Rename Corner "Bend", drag B and hold Ctrl+Z: it's "Corner" again,
     and Redo can't bring back the drag.
2. **A widest gap of 10 m or more isn't in whole centimeters.** This one is small.
   - Input: in the Workshop, copy The old paradox, and type 100 for the winch.
   - Right: "Widest gap 2270 cm". README.md says that First gap and Widest gap are in whole
     centimeters, as the owner ruled in an earlier ticket.
   - Seen: "Widest gap 22.7 m", beside "First gap 20 cm". If the owner likes meters there, it's the
     rule that should change.

### For the owner to decide

- **Should a reload cost a web its win?** Any edit of the design clears par, Show me and the best
  time, and only Undo has them, until a reload. A half-typed number is enough. On a won Corner with
  par 45, press Backspace twice in the winch, so that it's blank, and reload. The winch is now 1, and
  the win and par are gone for good, with no warning. Leaving the blank field would have kept them.
- **Should a par that Show me misses be shareable?** README.md asks this too. The field takes 20 for
  Corner, but Copy link then copies nothing, though the ticket says that it carries the chosen par.
  The page says why. The clipboard keeps any earlier link, so a maker who misses that notice sends
  the old par.
- **Are the rulers' figures large enough?** They're clear, but about 8 px at 1024 by 768.
- **Should Back a knot work before any ant has set out?** Give a single rope's ant a start of 10 s,
  and pause at 2 s. The button is enabled, and does nothing.

## 2027-01-09, at acfa463

**Tried,** on the built page in Chromium, where the last review didn't look: play, trips and the
logbook. About 300 random webs were played by mouse at 1280 by 800 or by touch at 390 by 800, and no
label touched a rope, knot, clamp, crumb or label. On the 113 played by mouse, the line, cards and
gaps agreed with a separate model, to a tenth of a second and a centimeter. In 1,920 random Workshop
steps, the fields matched the save, and Undo and Redo matched a plain stack.

Nothing was wrong with the keys after the focus is lost, four crumbs at one knot, sorting the
logbook, 60 trips of 120 s (4 MB), saves from two older builds, blocked storage, or the browser's
Back after another tab's edit. The code hasn't changed, so the two bugs above are still open.

### Bugs

1. **On a phone, arrows can cover a short span and its clamp, so pressing it turns an arrow.**
   - Input: at 390 by 800, make A (0, 0), B (0, 20), C (30, 10) and D (80, 10). AB, AC, BC and CD are
     firm, with a clamp on AB. A and B point to each other, and C to D. The winch is 20, and Pip goes
     from C to D with strength 30. Play it, and pause at 10 s. Tap the clamp, or drag it to CD. Or
     tap CD, and then the middle of AB to move the clamp back.
   - Right: the clamp is chosen or moves, and no arrow turns. README.md says "Press a span to move a
     clamp there, or drag a clamp", and the same drag works at 0 s.
   - Seen: the two arrowheads meet on top of the clamp, and hide most of it. Either tap turns B from
     A to C, and moves no clamp. The drag scrolls the page. Tapping the label "20 cm" does work.
   - A span's middle was under an arrow on 4 of 190 random webs at that size. It wasn't seen at 1280
     by 800, or on the eight.
2. **Show me rounds a win that misses par down to par.** This one is small.
   - Input: in Corner, press AB, and at 8.0 s press BC, to win in 37.04 s. Type 37 for par, and watch
     Show me to its end.
   - Right: "37.04 s". README.md says that a win that misses par by too little for tenths to show is
     given in hundredths.
   - Seen: "That's one way to do it, in 37.0 s.", beside "Par 37 s · Best 37.04 s". So Show me seems
     to meet a par that it misses.

### For the owner to decide

- **Should a refused place put the knot back, as a refused par does?** On a won Corner, type 10000
  for B's x, and leave the field. The page says that a place must be from -9999 to 9999, but B stays
  at 1000, from the digits on the way. The web is a draft with no par until Undo.
- **Should the game fit a phone on its side?** At 844 by 390 the board alone is 463 px tall, so the
  whole web can't be seen at once, and the line and Pause are further down.
- **Should a hopeless rope say "Have faith"?** Copy The old paradox, set the winch to 25, and play.
  "If nothing changes: Pip will go hungry." is followed by "There's nothing to move here. Have faith."
