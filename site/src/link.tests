import random
import ./attempt { Attempt }
import ./samples { corner, random_web }

// It wins in 37.04 s.
const two_move_link = Contents {
  title: "Corner",
  design: corner,
  moves: [TimedMove { tick: 0, move: :clamp(0, 0) }, TimedMove { tick: 400, move: :clamp(0, 1) }],
}

// Links like this one are in people's messages, so it has to go on opening.
test "a link of the first kind opens" {
  text = `{"title":"Corner","design":{"knots":[{"x":0,"y":0,"arrow":0},{"x":40,"y":0,"arrow":1},`
    + `{"x":40,"y":30,"arrow":1}],"spans":[{"from":0,"to":1,"stiffness":"firm"},`
    + `{"from":1,"to":2,"stiffness":"soft"},{"from":0,"to":2,"stiffness":"stiff"}],"clamps":[2],`
    + `"winch":18,"ants":[{"name":"pip","nest":0,"crumb":2,"strength":40,"start":0}]},`
    + `"moves":[{"tick":0,"move":{"clamp":[0,0]}},{"tick":400,"move":{"clamp":[0,1]}}]}`
  opened = read(codec.base64_url(text))
  expect (opened.title, opened.design, opened.level().par_seconds) == ("Corner", corner, 38)
  expect write(opened) == codec.base64_url(text)
}

test "a link opens with any par from its win's up to 150, and is refused with any other" {
  for par in -1..=152 {
    code = Contents { ..two_move_link, par }.code()
    if par < 1 or par > 150 {
      expect read(code) fails Refusal.breaks_a_limit(_)
    } else if par < 38 {
      expect read(code) fails Refusal.misses_par
    } else {
      expect read(code).level().par_seconds == par and write(read(code)) == code
    }
  }
}

test "a link whose par isn't a whole number can't be read" {
  text = json.encode(Contents { ..two_move_link, par: 40 })
  altered = text.replace(`"par":40`, each(`"par":42.5`, `"par":"40"`, `"par":9999999999999999999`))
  expect read(codec.base64_url(altered)) fails Refusal.unreadable
}

test "a link that's cut off anywhere can't be read" {
  code = two_move_link.code()
  for size in 0..code.size { expect read(code[..size]) fails Refusal.unreadable }
}

test "a link whose parts don't hang together can't be read" {
  (sound, broken) = each(
    (`"clamps":[2]`, `"clamps":[3]`),
    (`"clamps":[2]`, `"clamps":[2,2]`),
    (`"to":1`, `"to":0`),
    (`"to":1`, `"to":3`),
    (`"arrow":0`, `"arrow":1`),
    (`,"arrow":0`, ""),
    (`"crumb":2`, `"crumb":-1`),
    (`"x":40`, `"x":40.5`),
    (`"x":40`, `"x":9000000000000000000`),
    (`"start":0}`, `"start":0},{"name":"pip","nest":0,"crumb":2,"strength":40,"start":0}`),
  )
  text = json.encode(two_move_link)
  expect text.contains(sound)
  expect read(codec.base64_url(text.replace(sound, broken))) fails Refusal.unreadable
}

test "any title within the limit comes through as it was typed" (title: Text) {
  code = Contents { ..two_move_link, title }.code()
  if limits.is_title(title) {
    expect read(code).title == title
  } else {
    expect read(code) fails Refusal.breaks_a_limit(_)
  }
}

fn expect_show_me_wins(opened: OwnWeb) {
  var shown = Attempt(opened.level(), is_shown: true)
  while not shown.timeline.now.is_over() { shown.step() }
  expect shown.timeline.now.is_won() and shown.timeline.now.tick == opened.win?.ticks
  expect opened.level().is_within_par(shown.timeline.now.tick)
}

test "a link with any number changed is refused, or else won by its Show me" (at: u16, by: Int) {
  text = json.encode(Contents { ..two_move_link, par: each(none, some(38)) })
  digits = List.filled_by(text.size, i => Int(i)).filter(i => text[i].is_digit())
  place = digits[at % digits.size]
  opened = read(codec.base64_url("{text[..place]}{by}{text[place + 1..]}")) catch _ { return }
  expect_show_me_wins(opened)
}

// A slow winch and strong ants give random moves a fair chance.
test "any web that's won opens from its link just as it was" (seed: u32) {
  set_time_limit(120s)
  var rng = random.new(seed)
  var made = random_web(edit rng)
  made.winch = 1 + rng.below(4)
  made.ants.truncate(1 + rng.below(2))
  for edit plan in made.ants { plan.strength = 120 }

  var own = OwnWeb("Mine", made), tried = Attempt(own.level())
  while not tried.timeline.now.is_over() {
    (piece, span) = (rng.below(made.knots.size), rng.below(made.spans.size))
    match rng.below(900) {
      0 | 1 => _ = tried.make(:clamp(piece % 2, span))
      2..=9 => _ = tried.make(:arrow(made.spans[span].from, span))
      10 => _ = tried.rewind()
      else => tried.step()
    }
  }

  expect write(own) is none
  own.note_win(made, tried.win() else return)
  opened = read(write(own) else panic("a won web has no link"))
  expect (opened.title, opened.design, opened.win) == (own.title, own.design, own.win)
  expect_show_me_wins(opened)

  least = own.level().par_seconds else panic("a won web has no par")
  expect opened.level().par_seconds == least
  for seconds in [least - 1, least, 150] {
    code = write(own.with_par(Par.of(seconds) else continue))
    expect (code is none) == (seconds < least)
    expect read(code else continue).level().par_seconds == seconds
  }
}
