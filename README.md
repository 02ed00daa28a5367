# Ants on Elastic

This is a puzzle for the browser, for people who like paradoxes. An ant on a stretching rope is
carried forward by the stretch behind it, and set back by the stretch ahead. Here a winch keeps
pulling a whole web of rubber longer, much faster than ants can walk. You choose which spans take the
pull and which way the ants turn, to get every ant to its crumb before its strength runs out.

There are eight webs to win, and the Logbook keeps a chart of each trip. In the Workshop you can make
a web of your own, which My webs keeps, and send it to a friend as a link.

## Running it

It's written in Stet, whose pages are experimental, and it has only been tried in Chromium. You need
Node 22.15 or later.

    stet run --watch    # serves it at http://127.0.0.1:8080
    stet test           # runs the tests, some of them in Chromium
    stet prove          # proves the claims
    stet release        # writes the site to site/dist

On your first visit, the page opens on First crumb, and the line under the board says "If nothing
changes: Pip will go hungry." Here's how to win it.

1. Press the span from B to D, which moves the clamp there. The line now says "If nothing changes: a
   win in 21.9 s, with a star."
2. Press **Start the winch**. It pauses at 15.5 s, and says "Pip is at B, and will head for D."
3. Press **Carry on**. The game ends with "Pip is fed, in 21.9 s! That's within par, and earns a star."

Press `?` for the help and the keys.

## The rules

### What must always hold

The first three come from the brief, which is SPEC.md.

1. Stretching alone never changes the fraction of a span that an ant has covered.
2. Each pull is shared in full among the unclamped spans, according to their stiffness.
3. The number of clamps is fixed, and one span always remains free.
4. A link opens exactly the web that was shared, and any link that opens is won within par by its
   Show me.
5. A friend sees the very par that the maker saw when they copied the link.
6. A par, best time or star belongs only to the very web that it was earned on.
7. Choosing a par never changes the web, its Show me or a best time.
8. A web has its star just when its best time is within the par that's shown.
9. Undo and Redo, by button or key, only ever bring back a web that the maker had.
10. Text that's blank or refused never costs a web its win or par. This doesn't cover an empty Par
    field, which is a choice of the fastest win's par.
11. A press on a clamp, or on a span's middle, never turns an arrow.

### Playing

- Pressing a free span moves the ringed clamp there. A clamp can also be dragged, or pressed to give
  it the ring. A press on a clamp or a span's middle acts on that span.
- Every ant leaves a knot by its arrow. Pressing the knot's letter turns that, even while the letter
  is written beside an ant.
- As with springs in a row, a span that's twice as stiff takes half as much of a pull. Soft, firm and
  stiff spans take 4, 2 and 1 parts, whatever their lengths.
- Each ant has its own crumb, walks at 5 cm a second, and gives up after a set time. Ants pass each
  other and the clamps freely.
- Time moves in ticks of 1/50 s, each a pull and then a stride. So a trip can take a little longer
  than the textbook's formula says: 25.6 s for The old paradox, where that gives 25.4.
- The winch pauses when an ant gets to a knot, unless you turn that off. Show me plays a solution.
- Back a knot returns to the last earlier moment at which an ant was about to leave a knot. It
  restores the clamps, the ring and the order in which the others follow it, as they were when the
  winch last left that moment. A clamp that was chosen and not moved counts too.
- The line under the board says how the game will end if nothing changes. For a win it gives the
  time, and once the web has a par it says if this game earns a star, whatever the best time is. Or
  else it names every ant that won't be fed, even one that's already worn out, in the order of the
  cards. It's absent during Show me and once the game is over.

### Times and par

- A win in par or less earns a star. Par counts from the start of the game, but an ant's card counts
  from when that ant set out, so only the line under the board says whether a star is coming.
- Times are shown in tenths of a second. A win that misses par by too little for that to show is given
  in hundredths, as in "23.04 s", and so are the coming win and Show me's. The running clock and the
  cards are always in tenths.
- On a web of your own, par is the maker's fastest win, rounded up to whole seconds, unless they
  choose one. Show me replays that win without the moves that Back a knot undid. Until there's a win
  there's no par, Par field, star, Show me or link.
- A chosen par is 1 to 150 whole seconds, and is the web's par everywhere. The Par field takes digits
  alone, and refuses anything else with the reason, even "40.0". Emptying it makes par the fastest win
  again. A faster win leaves a chosen par alone, and nothing then says that a win sets par.
- A maker can choose a par that's faster than their best, and play for it. Until they've met or eased
  it, the web has no star, and Copy link copies nothing and says why.
- Any edit but the title's or par's clears par, its field, Show me and the best time, and undoing it
  restores them. A copy of a web has none of them.

### Charts and the logbook

- A chart shows one ant's trip so far, and how that will end. Its First gap and Widest gap are in
  whole centimeters, at any size.
- A trip looks hopeless if the gap to the crumb, along the ant's route, grew by half or more. If the
  ant arrived anyway, the trip is "against the odds", and the logbook picks it out. The logbook gives
  a near miss in hundredths, as in "×1.47".
- Best times and the logbook are kept in the browser. Nothing is kept from Show me. Trips stay in the
  logbook after their web is edited or deleted.
- The logbook holds 60 trips, and drops ordinary ones first. It always takes the newest, even if an
  old one against the odds must go.
- It lists an exact repeat once. That's the same ant making the same trip on the same web, whatever
  the other ants did, and even if the web was renamed or edited in between.

### The board

- The game's board isn't to scale, since spans that grow unevenly soon can't lie flat. The labels and
  the chart have the true lengths, and an ant is drawn at its true fraction of its span.
- No span's label touches another label, another span's rope, a knot, an arrow, a clamp, a clamp's
  ring, a crumb or a waiting ant. Ants may pass over it, and so may a clamp while it's being dragged.
  A label slides along its span or changes sides to find room, and never shrinks. In a tight corner
  it may turn.
- On a crowded board the labels give only the lengths, and each span's growth is listed under the
  buttons, where the list can come and go without moving them. The orb web always counts as crowded.
  Another web does while any label has no room for its growth, as Rush hour can on a phone. A
  length with no room on the board joins that list.
- Each clamp can be seen, pressed and dragged, on any web and throughout a game, even while an ant
  crosses it. No span is drawn too short for a clamp and two whole arrowheads, though an arrow there
  loses its shaft.
- Waiting ants and crumbs at one knot don't cover each other or its letter. If several ants are about
  to leave one nest, one stands on the knot and the rest stay beside it. In a tight web one may lie
  over a rope.
- In a window 390 by 800, the whole board, the line under it and the winch's button fit on the screen
  together, once the page has been scrolled to the board.
- Every figure on the Workshop's rulers can be read. Waiting ants, crumbs, labels and the peg keep
  clear of them, so the peg there may be a little off the board's middle. A cable or a dragged knot
  may pass under a figure.

### Webs of your own

A web starts as a single rope or a copy of any web. A copy is called "Copy of …" if that fits in 30
characters. Webs with one title are still different webs, and deleting one asks first. A web can be
played when it keeps these limits.

- It has 2 to 8 knots, which fit within 80 cm in x and 50 cm in y. That's measured between the
  outermost knots, so a place may be negative.
- Each knot is at least 20 cm from the others and 15 cm from any span that isn't its own. Distances
  are checked before rounding.
- It has 12 spans at most, all in one piece, with none crossing or doubled, and at least one free.
- It has 1 to 4 ants, each with its crumb away from its nest, strength of 1 to 120 s and a start at 0
  to 30 s.
- Its winch pulls 1 to 100 cm/s, and its title has 1 to 30 characters, not all of them spaces.

Otherwise it's a draft, which is kept too, and says what's wrong and where.

- Even a draft has only four ants' names and 26 letters to use, and places from -9999 to 9999. The
  Workshop won't join two knots twice.
- A draft has no cards or chart, unless only its title is wrong. During a drag the board, lengths and
  faults follow the pointer, and the cards and chart follow when the knot is let go.
- Numbers are whole. A span starts as long as the distance between its knots, rounded.
- A removed knot takes its spans, and the later knots move up a letter. A cut span takes its clamp,
  and an arrow that pointed along it turns to another.
- A game starts over if its web is edited. If the web is now a draft or gone, one of the eight opens.

### Typing and Undo

- A number that's accepted counts at once, key by key, even if it makes a draft. That goes for par too.
- As soon as a number's field is blank, not whole or refused, the web is as it was before the typing
  began, on the screen and as it's saved, with its par, Show me and best time. The text stays until
  the field is left, and is no edit. Only the Par field may be empty.
- Every edit can be undone and redone. A drag is one edit, and so is all that's typed in a field before
  leaving it. In the Par field, Enter ends the typing too.
- Each web has its own Undo, which lasts until the page is reloaded or another tab edits that web.
- Ctrl+Z is Undo and Ctrl+Shift+Z is Redo, wherever the focus is in the Workshop, even in a field or
  the help. Held down, each goes on edit by edit until none is left. On refused text, Ctrl+Z shows the
  old number and undoes the edit before. Undo in the browser's own menus is the Workshop's too.

### Links

- Copy link gives a link that holds the web, its title, the maker's fastest win and any chosen par.
- Opening a link adds its web to My webs, and takes the link out of the address. The par and Show me
  stay the sender's, the best time is the receiver's, and editing the web makes a copy.
- A link adds nothing if My webs already has that title, web, win and par, even as the maker's own,
  and whether or not that par was chosen. So a link with a faster win or another par is another web.
- A link is refused, with the reason and with nothing saved, if it's unreadable or breaks a limit,
  par's included, or if its moves are refused or don't win within its par. One that goes past a
  draft's names, letters or places is unreadable.

## What's proved

Rules 1 to 3 are proved of each tick and each move, for any web. Lengths are whole micrometers.

1. In a tick, an ant that's waiting, fed or worn out doesn't change at all. A walking ant gains just
   one stride's worth of its span, rounded up to a billionth and stopping at the knot, so it never
   slips back or gets stuck. No move shifts an ant.
2. The web grows by exactly the pull. A clamped span takes none, a free one is less than a micrometer
   from its exact share, and none shrinks. No move changes a length or the pull.
3. No tick or move changes how many clamps there are. No web can have two on one span, or one on
   every span.

They're also proved of the page's own game, across Back a knot, Start over, Show me and a change of
web, whether that's one of the eight, made or received. Every game is its web's start followed by
nothing but ticks and moves. So it has as many clamps as it began with, and has grown by just what
the winch has pulled (`keeps_the_rules` in attempt.stet).

These are proved of a game too.

- Until the game is over, any clamp can be chosen or go to any free span, and any arrow can point
  along any of its knot's spans. Just the move that was asked for is made. Any other is refused and
  changes nothing, as are the player's moves during Show me.
- A chosen clamp goes to the front of the clamps' order, and a moved one to the back. The rest keep
  their order, none drops out, and no tick changes it. Ringing the first is only tested.
- An ant leaves a knot by its arrow. It's fed just when it reaches its crumb's knot, even with its
  last stride, and otherwise gives up just when its strength runs out.
- A game is over just when every ant is fed or worn out, and won just when every ant is fed. If no
  more moves are made, it always gets to its end.
- Back a knot returns to the moment that its rule gives, just as the player left it.
- If no move is made, the forecast is exactly what then happens. So the game ends with the time and
  star, or just the hungry ants, that the line under the board gave. That has a star just when this
  game's time is par or less, and is absent during Show me and once the game is over. The line's
  wording is only tested, as is turning the forecast into the cards and the chart.
- On the eight, a win keeps the better time, and changes no other web's. Each has its star just when
  its best time is par or less.
- The logbook adds a trip as its newest, and keeps the others in order. It drops only an exact
  repeat or, when it's full, the oldest ordinary trip, or the oldest of all if none is ordinary. A
  trip is against the odds just when it arrived and one of its measured gaps is at least half as
  large again as the first.

These are proved of your own webs. They cover most of rules 4 to 8.

- A link is written just when a web is playable and has been won, within its par if that was chosen.
  It's always readable and within the limits. If it opens, it has the very title, web, moves and par
  that were shared. With no chosen par, par is proved the same only if the sender's saved moves do win
  in their saved time. That they do, and so that a real win's link does open, is only tested.
- Any link that opens is won within par by its Show me, however that's paused or taken back. Its web
  is playable, and it brings no best time with it. Only a link that opens is received.
- Par is the chosen one, or else the time of the win that Show me replays, rounded up. There's a
  star just when the best time is that par or less.
- Choosing a par, or emptying the field, never changes the web, its Show me or its best time. Only a
  web that's been won has a chosen par. Reading the field is only tested.
- A win keeps the better time, and leaves a chosen par alone. It replaces Show me only for the maker,
  and only if it's faster. It counts for nothing if the web's design is no longer the one that was
  played. An edit of the design clears par, Show me and the best time, and a new title keeps them. A
  new web or a copy has none of them. All that is proved of a single web. That the page applies it to
  the saved web, and that Undo brings back the right version, is only tested, so rule 6 isn't proved
  from end to end.
- Adding, receiving, editing, winning or deleting one web changes no other, and a new web never
  replaces an old one. A link that's there already adds nothing, and leads to a web with the link's
  par. No edit changes a received web, and a web is deleted only after a yes.
- A playable web has 2 to 8 knots, 12 spans at most and an ant. Its winch, strengths and starting
  times are within the limits, and no crumb is at its ant's nest. The other limits are only tested,
  for a link's web too.

### Where the proofs stop

- The proofs cover calls that return, and don't rule out a panic. Indexes and sums that aren't proved safe
  are checked as the page runs. So is each level's web when it's opened, and the shape of a saved
  trip when it's read.
- A web's start is proved to have its own winch, spans, rubbers, clamps, arrows and errands. Its
  spans' lengths are only tested, and so is reading the eight from how they're written in levels.stet.
- A par that's saved in the browser is trusted when it's read back. Only a link's is played through.
- The proofs take the size of a stride and each rubber's part of a pull as given. That those are
  5 cm a second, and 4, 2 and 1, is only tested.
- They say nothing about which of these functions a button calls, what's passed to it, or what's
  drawn.

## What's only tested

Rules 9 to 11 are only tested, as is all that the page shows and does. That includes the board, the
cards, the charts, the logbook, dragging, the keys, running one tick for each 1/50 s, turning a press
into the right move, and the words on either side of par.

- Each of the eight is won within par, by Show me and by a player's presses, and only The old paradox
  by doing nothing.
- Trips are measured, with their times and gaps, and compared with the textbook's formula. The time
  that a failed trip "needs" is an estimate from that formula. A repeated trip measures the same, so
  the logbook lists it once, and no move changes a trip that has ended.
- Each win and each trip is saved, and nothing is saved from Show me or a refused link.
- Show me on a web of your own is your very game, tick for tick, and one refused move is enough to
  refuse a link.
- After random edits, a web is playable just when a plain model says that it keeps every limit. A
  draft can't be played.
- Each kind of edit is made, undone and redone, and Undo is tried with two tabs. For rules 9 and 10,
  the saved web is compared with a plain model in Chromium, after random presses, held keys, and each
  key typed in each kind of number field.
- No knot, arrow, letter or other clamp touches a clamp, in random games on the eight and on generated
  webs. Rule 11 is tried in Chromium, on seven tight webs, by mouse and by an emulated finger.
- Knots stay apart, and no crumb or waiting ant covers another or a letter, on generated webs.
  Chromium's drawing of that is measured on the largest web and on Parting ways.
- Nothing touches a figure on the Workshop's rulers. Chromium's drawing is measured on copies of the
  eight and the largest web, at 390 by 800, 1024 by 768 and 1280 by 800, and the places of ants,
  crumbs and the peg are checked on generated webs.
- No label touches anything, and every span's growth is shown. What Chromium draws is measured at 390
  by 800 and 1280 by 800, on all eight webs. That's done at the start, at each knot and at the end,
  both left alone and by Show me, and also during 16 games of random presses.
- The search for the labels' places finds room for them all on the eight. That's tried without a
  browser, at every tick of each left alone and by Show me, and in generated games. It counts on a
  font as narrow as Arial, and has only been seen in Liberation Sans, which has the same widths.
- In 18 windows from 320 to 1920 pixels wide, nothing is cut off at the side in the logbook, the help,
  the Workshop, My webs or the fullest web, and no two panels overlap in play. On the eight, the board,
  the line under it and the winch's button fit 390 by 800 together.

A few things are neither proved nor tested. Nobody has tried the page with a screen reader, though
spans and knots are labeled buttons. No test works the browser's own menus. If a browser won't copy a
link, a dialog shows it, and no test opens that or presses Ctrl+Z there.

## The code

All of it is in site/src. A `Design` is a web as its maker lays it out, with `SpanPlan`s and
`AntPlan`s, in centimeters and seconds. A `Game` has `Span`s and `Ant`s, in micrometers and ticks.

| Files | What they hold |
|-|-|
| `sharing`, `web`, `ant`, `game`, `units` | The rules, with their claims |
| `design`, `edits`, `limits` | A web as it's laid out, the changes to one, and what makes it playable |
| `level`, `levels` | A web to play, and the eight, each with a solution |
| `attempt`, `timeline`, `replay` | The page's game, with its past, its forecast and its moves, and their claims |
| `own_web`, `shelf`, `link` | My webs, their pars and their links, with their claims |
| `outcome`, `trip`, `logbook`, `records` | What's measured and kept from a game |
| `sizes`, `layout`, `labels`, `perches`, `footprints`, `sheet`, `patch`, `plot`, `point` | Geometry, as plain functions |
| `words`, `commentary`, `complaints` | Wording, as plain functions |
| `session`, `workshop`, `undo_keys`, `screens`, `scene`, `saved` | The page's state, and what changes it |
| `board`, `draft_board`, `board_parts`, `pieces` | The game's board, the Workshop's, and what both draw |
| `app` and the rest | The other views |

A file's tests are beside it, under the same name. Four subjects that cross several files have their
own: par.tests, typing.tests, undo.tests and rulers.tests. The tests share `samples` and the three
files of `helpers`. Their models and measures, such as `workshop_model`, `outlines` and `drawing`,
repeat the code on purpose, as the spec functions do, so keep them apart from what they check.

The page uses Stet's look, data table, dialog, tabs, toasts, tooltips, shortcuts and icons, and the
Workshop uses extra/undo. Back a knot doesn't, since it returns to a frame that the chart's timeline
already holds. The Workshop's rows and My webs aren't data tables, since they're a form and a set of
cards, with nothing to sort. Its board isn't zoomable, since it always shows the whole web and a drag
there moves a knot. Its short choices are the browser's own selects, and not menus.
