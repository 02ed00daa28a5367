# Reviews

## 2027-01-09, at d665fb4

**Tried,** on the built page in Chromium, by mouse, keys and touch: odd text in the Par field, the
number fields and the title; Undo and Redo around wins; a save and a link from the build before
chosen pars; links with altered pars, and links opened twice; two tabs that edit, win and delete one
web; full storage; a refused clipboard; and a draft of 26 knots, 19,998 cm wide. On 70 random webs
with four ants, in three windows, nothing touched a ruler's figure. Without a browser, 172 random
wins with Back a knot each came through a link with the same par and the same end to Show me.

Corner is the ticket's web: A (0, 0), B (40, 0), C (40, 30); AB firm, BC soft, AC stiff and clamped;
A points to B, B to C, C to B; winch 18; Pip from A to C with strength 40. Pressing BC at the start
wins it, for a par of 40 s.

### Bugs

1. **Holding Ctrl+Z in the Workshop makes a new edit, and wipes Redo.**
   - Input: win Corner and edit it. Type 12 for the winch, drag B to (45, 0), and drag C to (45, 30).
     Hold Ctrl+Z until the key repeats.
   - Right: the edits are undone newest first, and Redo brings each one back. Either one is undone,
     or all three, which restores "Par 40 s". Three separate presses do go back in order.
   - Seen: C goes back. Then the focus jumps to the winch, which becomes 18 while B stays at (45, 0).
     That's a web that the maker never had, with no par, and it's saved. Redo is disabled, and C's
     move is lost. It then takes three more Undos to get par back.
   - A title goes the same way. Rename Corner "Bend", drag B and hold Ctrl+Z: it's "Corner" again,
     and Redo can't bring back the drag.
2. **A widest gap of 10 m or more isn't in whole centimeters.** This one is small.
   - Input: in the Workshop, copy The old paradox, and type 100 for the winch.
   - Right: "Widest gap 2270 cm". README.md says that First gap and Widest gap are in whole
     centimeters, as the owner ruled in an earlier ticket.
   - Seen: "Widest gap 22.7 m", beside "First gap 20 cm". If the owner likes meters there, it's the
     rule that should change.

### For the owner to decide

- **Should a reload cost a web its win?** Any edit of the design clears par, Show me and the best
  time, and only Undo has them, until a reload. A half-typed number is enough. On a won Corner with
  par 45, press Backspace twice in the winch, so that it's blank, and reload. The winch is now 1, and
  the win and par are gone for good, with no warning. Leaving the blank field would have kept them.
- **Should a par that Show me misses be shareable?** README.md asks this too. The field takes 20 for
  Corner, but Copy link then copies nothing, though the ticket says that it carries the chosen par.
  The page says why. The clipboard keeps any earlier link, so a maker who misses that notice sends
  the old par.
- **Are the rulers' figures large enough?** They're clear, but about 8 px at 1024 by 768.
- **Should Back a knot work before any ant has set out?** Give a single rope's ant a start of 10 s,
  and pause at 2 s. The button is enabled, and does nothing.
