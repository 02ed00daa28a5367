// What a link holds after its "#": a web, its title, the moves of a win and any chosen par. Without
// one, par is worked out by playing the moves.
import codec
import json { Json }
import ./attempt { Attempt }
import ./complaints
import ./design { Design }
import ./limits { Par }
import ./own_web { OwnWeb }
import ./replay { TimedMove }

pub data Contents { title: Text, design: Design, moves: List<TimedMove>, par: Int? = none }

// Links outlast the build that wrote them.
pub Contents is Json { is_saved = true }

pub type Refusal =
  | unreadable
  | breaks_a_limit(complaint: Text)
  | move_refused
  | not_a_win
  | misses_par

pub fn Contents.code(self) -> Text { codec.base64_url(json.encode(self)) }

fn contents_of(code: Str) -> Contents? {
  json.try_decode<Contents>(try (try codec.from_base64_exact(code, codec.base64_url_safe)).utf8())
}

fn contents_for(shared: OwnWeb, moves: [TimedMove]) -> Contents {
  par = shared.chosen_par.map(it => Int(it))
  Contents { title: shared.title, design: shared.design, moves, par }
}

// A draft has no link, and nor has a web with no par, or one whose Show me misses its par.
pub fn write(shared: OwnWeb) -> Text? {
  claim (result is not none)
    == (shared.is_playable()
      and shared.win is some(won)
      and (shared.chosen_par is not some(par) or won.ticks <= 50 * par))

  won = try shared.win
  if not shared.is_playable() or shared.show_me_misses_par() { return none }
  contents_for(shared, won.moves).code()
}

pub fn read(code: Str) -> OwnWeb {
  claim if succeeds {
    result.is_received
      and result.is_playable()
      and result.best_ticks is none
      and result.win is some(won)
      and won.is_true_of(result.design.start())
      and not result.show_me_misses_par()
      and contents_of(code) == contents_for(result, won.moves)
  }

  sent = contents_of(code) else fail Refusal.unreadable
  if limits.faults(sent.title, sent.design).first() is some(fault) {
    fail Refusal.breaks_a_limit(complaints.about(fault, sent.design))
  }

  var par: Par? = none
  if sent.par is some(seconds) {
    par = Par.of(seconds) else fail Refusal.breaks_a_limit(complaints.about_par("{seconds}"))
  }

  won = replay.win_by(sent.design.start(), sent.moves) catch no_win {
    fail if no_win == :move_refused { Refusal.move_refused } else { Refusal.not_a_win }
  }

  opened = OwnWeb.received(sent.title, sent.design, won, chosen_par: par)
  if opened.show_me_misses_par() { fail Refusal.misses_par }
  opened
}

// A link opens just the web that was shared, with its title, its moves and its chosen par.
pub proof fn opens_what_was_shared(shared: OwnWeb, code: Text) {
  require write(shared) == code
  claim if read(code) fails why {
    why == :move_refused
      or why == :not_a_win
      or (why == :misses_par and shared.chosen_par is not none)
  }

  claim if read(code) returns opened {
    opened.title == shared.title
      and opened.design == shared.design
      and opened.win?.moves == shared.win?.moves
      and opened.chosen_par == shared.chosen_par
  }
}

// A friend sees the very par that the sender saw, so long as the sender's win is a real one.
pub proof fn gives_the_same_par(shared: OwnWeb, code: Text) {
  require write(shared) == code
    and shared.win is some(won)
    and won.is_true_of(shared.design.start())
  claim if read(code) returns opened { opened.level().par_seconds == shared.level().par_seconds }

  opens_what_was_shared(shared, code)
  if read(code) returns opened and opened.win is some(theirs) and shared.win is some(ours) {
    replay.wins_agree(ours, theirs, shared.design.start())
  }
}

// Any link that opens is won within par by its Show me.
pub proof fn is_won_by_show_me(code: Text, shown: Attempt) {
  require shown.is_shown and read(code) returns opened and shown.level == opened.level()

  spec now = shown.timeline.now
  claim shown.level.par_seconds is some(par) and now.tick <= 50 * par
  claim if now.is_over() { now.is_won() }

  if read(code) returns opened and opened.win is some(won) { attempt.shows_the_win(shown, won) }
}

pub fn Refusal.explanation(self) -> Text {
  match self {
    :unreadable => "It can't be read. Part of it may be missing, so ask for it again."
    :breaks_a_limit(complaint) => "Its web breaks a limit. {complaint}"
    :move_refused => "Its solution makes a move that isn't allowed."
    :not_a_win => "Its solution doesn't win: an ant goes hungry."
    :misses_par => "Its solution doesn't win within its par."
  }
}
