# Ants on Elastic

A puzzle for the browser, built on the paradox of the ant on a rubber rope. A winch keeps pulling a
web of rubber longer, much faster than ants can walk. Get every ant to its crumb before its strength
runs out, on each of eight webs.

- **Press a span** to move a clamp there, or drag a clamp. The free spans share the whole pull.
- **Press a knot** to turn its arrow. Every ant leaves a knot by its arrow.
- **Watch the line under the board,** which says how the game will end if nothing changes. The chart
  shows one ant's trip so far, and how that will end.
- The winch pauses when an ant gets to a knot, unless you turn that off. **Back a knot** undoes a
  mistake, and **Show me** plays a solution. Press `?` for the keys.
- The **Logbook** keeps a chart of each trip, and picks out the ones that looked hopeless and arrived.
- In the **Workshop** you can make a web of your own, which **My webs** keeps. Win it, choose its par
  if you like, and **Copy link** gives you a link to send to a friend.

It's written in Stet, whose pages are experimental, and it has only been tried in Chromium. You need
Node 22.15 or later.

    stet run --watch    # serves it at http://127.0.0.1:8080
    stet test           # runs the tests, some of them in Chromium
    stet prove          # proves the claims
    stet release        # writes the site to site/dist

## Where the brief was open

- **"According to their stiffness"** is read as it is for springs in a row: a span that's twice as
  stiff takes half as much. Soft, firm and stiff spans take 4, 2 and 1 parts, whatever their lengths.
- **"Hopeless-looking"** means that the gap to the crumb, along the ant's route, grew by half or more.
  The page calls such a trip "against the odds" if the ant arrived. The logbook gives a near miss in
  hundredths, as in "×1.47". First gap and Widest gap are in whole centimeters, at any size.
- Each ant has its own crumb, walks at 5 cm a second, and gives up after a set time. Ants pass each
  other and the clamps freely.
- Time moves in ticks of 1/50 s, each a pull and then a stride. So a trip can take a little longer
  than the textbook's formula says: 25.6 s for The old paradox, where that gives 25.4.
- A win in par or less earns a star. Times are shown in tenths of a second, but a win that misses par
  by too little for that to show is given in hundredths, as in "23.04 s". Show me's time is
  written in the same way. The running clock is always in tenths.
- The line under the board gives the time of the coming win, just as the win will be written, and
  says if this game earns a star, whatever the best time is, once the web has a par. Or else it names
  every ant that won't be fed, even one that's already worn out, in the order of the cards. It's
  absent during Show me and once the game is over. In a window 390 by 800 it fits on the screen with
  the whole board and the winch's button, once the page has been scrolled to the board.
- An ant's card counts from when that ant set out, and rounds to tenths. Par counts from the start of
  the game, so only the line under the board says whether a star is coming.
- Back a knot restores the clamps, which one is ringed and the order in which the others follow it, as
  they were when the winch last left that moment. A clamp that was chosen and not moved counts too.
- The board isn't to scale, since spans that grow unevenly soon can't lie flat. The labels and the
  chart have the true lengths, and an ant is drawn at its true fraction of its span.
- No span's label touches another label, another span's rope, a knot, an arrow, a clamp, a clamp's
  ring, a crumb or a waiting ant. Ants may pass over it, and so may a clamp while it's being dragged.
  A label slides along its span or changes sides to find room, and never shrinks. In a tight corner
  it may turn.
- Each clamp can be seen, pressed and dragged, on any web and throughout a game. No span is drawn too
  short for a clamp and two whole arrowheads, though an arrow there loses its shaft. A press on a
  clamp or a span's middle acts on that span. One on a knot's letter turns its arrow, even while the
  letter is written beside an ant.
- Waiting ants and crumbs at one knot don't cover each other or its letter. If several ants are about
  to leave one nest, one stands on the knot and the rest stay beside it. In a tight web one may lie
  over a rope. A clamp stays visible while an ant crosses it.
- On a crowded board the labels give only the lengths, and each span's growth is listed under the
  buttons, where the list can come and go without moving them. The orb web always counts as crowded.
  Another web does while any label has no room for its growth, as Rush hour can on a phone. A
  length with no room on the board joins that list.
- Best times and the logbook are kept in the browser. The logbook holds 60 trips, lists an exact
  repeat once, and drops ordinary trips first. It always takes the newest, even if an old one against
  the odds must go. A repeat is the same ant making the same trip on the same web, whatever the other
  ants did, and even if the web was renamed or edited in between. Nothing is kept from Show me.

## Webs of your own

A web starts as a single rope or a copy of any web. It can be played when it has:

- 2 to 8 knots that fit within 80 by 50 cm, each at least 20 cm from the others and 15 cm from any
  span that isn't its own
- 12 spans at most, all in one piece, none crossing or doubled, and at least one free
- 1 to 4 ants, each with its crumb away from its nest, strength of 1 to 120 s and a start at 0 to 30 s
- a winch of 1 to 100 cm/s, and a title of 1 to 30 characters.

Otherwise it's a draft, which is kept too, and says what's wrong and where. Numbers are whole. A span
starts as long as the distance between its knots, rounded. A removed knot takes its spans, and a cut
span its clamp. Every edit can be undone, and deleting a web asks first.

- **Par** is the maker's fastest win, rounded up to whole seconds, unless they choose one. Show me
  replays that win without the moves that Back a knot undid. Until there's a win there's no par, Par
  field, star, Show me or link.
- **A chosen par** is 1 to 150 whole seconds, and is the web's par everywhere. Anything else is refused
  with the reason, and par stays as it was before the typing began. A faster win leaves it alone, and
  nothing then says that a win sets par. A copy has none.
- **Any edit but the title's or par's** clears par, its field, Show me and the best time, and undoing
  it restores them. Trips stay in the logbook after an edit or a deletion. Webs with one title are
  still different webs.
- **A number that's accepted counts at once,** even if it makes a draft. As soon as its field is
  blank, not whole or refused, the web is as it was before the typing began, on the screen and as it's
  saved, with its par, Show me and best time. The text stays until the field is left, and is no edit.
- **Ctrl+Z is Undo and Ctrl+Shift+Z is Redo,** wherever the focus is in the Workshop, even in a field
  or the help. Held down, each goes on edit by edit until none is left. Undo in the browser's own
  menus is the Workshop's too.
- **A link** holds the web, its title, that win and any chosen par. Opening it adds the web to My webs,
  once. Its par and Show me stay the sender's, the best time is the receiver's, and editing it makes a
  copy. Links that give different pars are different webs.
- **A link is refused,** with the reason and with nothing saved, if it's unreadable or breaks a limit,
  par's included, or if its moves are refused or don't win within its par.
- **A par that Show me misses isn't shareable.** A maker can choose a par that's faster than their
  best, and play for it, but Copy link says why it copies nothing until they've met or eased it.
- **Every figure on the Workshop's rulers can be read.** Waiting ants, crumbs, labels and the peg keep
  clear of them, so the peg there may be a little off the board's middle.

Where the tickets were open, these were chosen, and the owner may want otherwise:

- **80 by 50** is 80 in x and 50 in y, from the knots' own edges, so a place may be negative. Distances
  are checked before rounding. A title of nothing but spaces counts as none.
- **A draft can't break every limit.** There are four ants' names and 26 letters, the Workshop won't
  join two knots twice, and a place is from -9999 to 9999. A link that goes past the names, letters
  or places is unreadable.
- **A draft has no cards or chart,** unless only its title is wrong. During a drag the board, lengths
  and faults follow the pointer, and the cards and chart follow when the knot is let go.
- **Removing a knot** moves the later ones up a letter. An arrow whose span is cut turns to another.
- **Undo** lasts until the page is reloaded, for each web, and there's Redo too. A drag is one edit,
  and so is all that's typed in a field before leaving it. Another tab's edit of a web ends its Undo.
  Refused text is no edit, so Ctrl+Z there shows the old number and undoes the edit before.
- **A game on a web that's then edited** starts over. If the web is now a draft or gone, one of the
  eight opens.
- **The Par field** takes digits alone, so "40.0" is refused. Par follows each key, and goes back as
  soon as the text is refused. Enter ends the typing there, as leaving the field does. Unlike the
  other numbers, it's allowed to be empty, which makes par the fastest win again.
- **The maker's fastest win has a star,** unless they've chosen a par that it misses.
- **"Once"** means that a link adds nothing if My webs has that title, web, win and par, even as the
  maker's own, and whether or not that par was chosen. So a link with a faster win is another web. The
  link leaves the address once it's been read.
- **A copy** is called "Copy of …" if that fits in 30 characters.

These must always hold, beside the three rules below:

- A link opens exactly the web that was shared, and any link that opens is won within par by its
  Show me.
- A par, best time or star belongs only to the very web that it was earned on.
- A friend sees the very par that the maker saw when they copied the link.
- Choosing a par never changes the web, its Show me or a best time.
- A web has its star just when its best time is within the par that's shown.
- Undo and Redo, by button or key, only ever bring back a web that the maker had.
- A press on a clamp, or on a span's middle, never turns an arrow.
- Text that's blank or refused never costs a web its win or par.

## The rules, and what's proved

These are proved of each tick and each move, for any web. Lengths are whole micrometers.

1. **Stretching alone never changes the fraction of a span that an ant has covered.** In a tick, an
   ant that's waiting, fed or worn out doesn't change at all. A walking ant gains just one stride's
   worth of its span, rounded up to a billionth and stopping at the knot, so it never slips back or
   gets stuck. No move shifts an ant.
2. **Each pull is shared in full among the unclamped spans, according to their stiffness.** The web
   grows by exactly the pull. A clamped span takes none, a free one is less than a micrometer from
   its exact share, and none shrinks. No move changes a length or the pull.
3. **The number of clamps is fixed, and one span always remains free.** No tick or move changes how
   many clamps there are. No web can have two on one span, or one on every span.

They're also proved of the page's own game, across Back a knot, Start over, Show me and a change of
web, whether that's one of the eight, made or received. Every game is its web's start followed by
nothing but ticks and moves. So it has as many clamps as it began with, and has grown by just what
the winch has pulled (`keeps_the_rules` in attempt.stet).

These are proved of a game too:

- **Moves.** Until the game is over, any clamp can be chosen or go to any free span, and any arrow can
  point along any of its knot's spans. Just the move that was asked for is made. Any other is refused
  and changes nothing, as are the player's moves during Show me.
- **The ring.** A chosen clamp goes to the front of the order, and a moved one to the back. The rest
  keep their order, none drops out, and no tick changes it. Ringing the first is only tested.
- **Ants.** An ant leaves a knot by its arrow. It's fed just when it reaches its crumb's knot, even
  with its last stride, and otherwise gives up just when its strength runs out.
- **The end.** A game is over just when every ant is fed or worn out, and won just when every ant is
  fed. If no more moves are made, it always gets to its end.
- **Back a knot** returns to the last earlier moment at which an ant was about to leave a knot, just
  as the player left it. That includes the clamps and their order.
- **The forecast** is exactly what then happens, if no move is made. Turning it into the cards and
  the chart is only tested.
- **The line under the board** comes true if no move is made: the game ends with the same time and
  star, or the same hungry ants, and it leaves none of them out. It has a star just when this game's
  time is par or less. There's no such forecast during Show me or once the game is over. Its wording
  is only tested.
- **Best times on the eight.** A win keeps the better time, and changes no other web's. A web has its
  star just when its best time is par or less.
- **The logbook** adds a trip as its newest, and keeps the others in order. It drops only an exact
  repeat or, when it's full, the oldest ordinary trip, or the oldest of all if none is ordinary. A
  trip is against the odds just when it arrived and one of its measured gaps is at least half as
  large again as the first.

And these of your own webs:

- **A link is written** just when a web is playable and has been won, within its par if that was
  chosen. It's always readable and within the limits. If it opens, it has the very title, web, moves
  and chosen par that were shared.
- **A friend sees the same par** when the link opens. With no chosen par, that's proved only if the
  sender's saved moves do win in their saved time. That they do, and so that a real win's link does
  open, is only tested.
- **Any link that opens is won within par by its Show me,** however that's paused or taken back. Its
  web is playable, and it brings no best time with it. Only a link that opens is received.
- **Par** is the chosen one, or else the time of the win that Show me replays, rounded up. There's a
  star just when the best time is that par or less.
- **Choosing a par,** or emptying the field, never changes the web, its Show me or its best time.
  Only a web that's been won has a chosen par. Reading the field, and going back when its text is
  refused, are only tested.
- **A win\*** keeps the better time, and leaves a chosen par alone. It replaces Show me only for the
  maker, and only if it's faster. It counts for nothing if the web's design is no longer the one that
  was played.
- **An edit\*** of the design clears par, Show me and the best time, and a new title keeps them. A
  new web or a copy has none of them.
- **My webs.** Adding, receiving, editing, winning or deleting one web changes no other, and a new web
  never replaces an old one. A link that's there already adds nothing, and leads to a web with the
  link's par. No edit changes a received web, and a web is deleted only after a yes.
- **A playable web** has 2 to 8 knots, 12 spans at most and an ant. Its winch, strengths and starting
  times are within the limits, and no crumb is at its ant's nest. The other limits are only tested,
  for a link's web too.

\* These two are proved of a single web. That the Workshop and My webs apply them to the saved web,
and that Undo brings back the right version, is only tested. So it isn't proved from end to end that
a par, best time or star belongs only to the web that it was earned on.

### Where the proofs stop

- They cover calls that return, and don't rule out a panic. Indexes and sums that aren't proved safe
  are checked as the page runs. So is each level's web when it's opened, and the shape of a saved
  trip when it's read.
- A web's start is proved to have its own winch, spans, rubbers, clamps, arrows and errands. Its
  spans' lengths are only tested, and so is reading the eight from how they're written in levels.stet.
- A par that's saved in the browser is trusted when it's read back. Only a link's is played through.
- They take the size of a stride and each rubber's part of a pull as given. That those are 5 cm a
  second, and 4, 2 and 1, is only tested.
- They say nothing about which of these functions a button calls, what's passed to it, or what's drawn.

## What's only tested

- Every level can be won within par, by Show me and by a player's presses, and only The old paradox
  by doing nothing.
- Measuring a trip, with its times and gaps, and that trips agree with the textbook's formula. The
  time that a failed trip "needs" is an estimate from that formula.
- That a repeated trip measures the same, so that the logbook lists it once, and that no move changes
  a trip that has ended.
- That each win and each trip is saved, and that nothing is saved from Show me or a refused link.
- Each edit, and Undo and Redo, with two tabs too. That a web is playable just when it keeps every
  limit is compared with a plain model, after random edits. That a draft can't be played.
- That Undo and Redo only bring back a web that the maker had, and that blank or refused text leaves
  the web as it was. In Chromium, the saved web is compared with a plain model after random presses,
  held keys, and each key typed in each kind of number field. No test works the browser's own menus,
  and none presses Ctrl+Z in the dialog that shows a link.
- That no knot, arrow, letter or other clamp touches a clamp, in random games on the eight and on
  generated webs. That a press on a clamp or a span's middle turns no arrow is tried in Chromium, on
  seven tight webs, by mouse and by an emulated finger.
- That Show me on a web of your own is your very game, tick for tick, and that one refused move is
  enough to refuse a link.
- That knots stay apart, and that no crumb or waiting ant covers another or a letter, on generated
  webs. Chromium's drawing of that is measured on the largest web and on Parting ways.
- That nothing touches a figure on the Workshop's rulers. Chromium's drawing is measured on copies of
  the eight and the largest web, at 390 by 800, 1024 by 768 and 1280 by 800, and the places of ants,
  crumbs and the peg on generated webs. A cable or a dragged knot may pass under a figure.
- All that the page shows and does: the labels, the board, the cards, the charts, the logbook,
  dragging and the keys. That includes running one tick for each 1/50 s, turning a press into the
  right move, and the words on either side of par.
- The layout, in 18 windows from 320 to 1920 pixels wide. Nothing is cut off at the side in the
  logbook, the help, the Workshop, My webs or the fullest web, and no two panels overlap in play.
- That the board, the line under it and the winch's button fit 390 by 800 together, on the eight.
- That no label touches anything, and that every span's growth is shown. What Chromium draws is
  measured at 390 by 800 and 1280 by 800, on all eight webs. That's done at the start, at each knot
  and at the end, both left alone and by Show me, and also during 16 games of random presses.
- That the search for the labels' places finds room for them all on the eight. That's tried without a
  browser, at every tick of each left alone and by Show me, and in generated games. It counts on a
  font as narrow as Arial, and has only been seen in Liberation Sans, which has the same widths.

Nobody has tried it with a screen reader, though spans and knots are labeled buttons. If a browser
won't copy a link, a dialog shows it, and that's untested.

## The code

All of it is in site/src.

| Files | What they hold |
|-|-|
| `sharing`, `web`, `ant`, `game`, `units` | The rules, with their claims |
| `design`, `edits`, `limits` | A web as it's laid out, the changes to one, and what makes it playable |
| `level`, `levels` | A web to play, and the eight, each with a solution |
| `attempt`, `timeline`, `replay` | The page's game, with its past, its forecast and its moves, and their claims |
| `own_web`, `shelf`, `link` | My webs, their pars and their links, with their claims |
| `outcome`, `trip`, `logbook`, `records` | What's measured and kept from a game |
| `layout`, `labels`, `perches`, `footprints`, `sheet`, `patch`, `plot`, `point`, `words`, `commentary`, `complaints` | Geometry and wording, as plain functions |
| `session`, `workshop`, `screens`, `scene`, `saved` | The page's state |
| `app` and the rest | The views |

The page uses Stet's look, data table, dialog, tabs, toasts, tooltips, shortcuts and icons, and the
Workshop uses extra/undo. Back a knot doesn't, since it returns to a frame that the chart's timeline
already holds. The Workshop's rows and My webs aren't data tables, since they're a form and a set of
cards, with nothing to sort. Its board isn't zoomable, since it always shows the whole web and a drag
there moves a knot. Its short choices are the browser's own selects, and not menus.
