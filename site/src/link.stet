// What a link holds after its "#": a web, its title and the moves of a win. It holds no par, since
// that's worked out by playing the moves.
import codec
import json { Json }
import ./complaints
import ./design { Design }
import ./limits
import ./own_web { OwnWeb }
import ./replay { TimedMove }

pub data Contents { title: Text, design: Design, moves: List<TimedMove> }

// Links outlast the build that wrote them.
pub Contents is Json { is_saved = true }

pub type Refusal = unreadable | breaks_a_limit(complaint: Text) | move_refused | not_a_win

pub fn Contents.code(self) -> Text { codec.base64_url(json.encode(self)) }

fn contents_of(code: Str) -> Contents? {
  json.try_decode<Contents>(try (try codec.from_base64_exact(code, codec.base64_url_safe)).utf8())
}

// A draft has no link, and nor has a web with no par.
pub fn write(shared: OwnWeb) -> Text? {
  won = try shared.win
  if not shared.is_playable() { return none }
  Contents { title: shared.title, design: shared.design, moves: won.moves }.code()
}

pub fn read(code: Str) -> OwnWeb {
  sent = contents_of(code) else fail Refusal.unreadable
  if limits.faults(sent.title, sent.design).first() is some(fault) {
    fail Refusal.breaks_a_limit(complaints.about(fault, sent.design))
  }

  won = replay.win_by(sent.design.start(), sent.moves) catch no_win {
    fail if no_win == :move_refused { Refusal.move_refused } else { Refusal.not_a_win }
  }

  OwnWeb.received(sent.title, sent.design, won)
}

pub fn Refusal.explanation(self) -> Text {
  match self {
    :unreadable => "It can't be read. Part of it may be missing, so ask for it again."
    :breaks_a_limit(complaint) => "Its web breaks a limit. {complaint}"
    :move_refused => "Its solution makes a move that isn't allowed."
    :not_a_win => "Its solution doesn't win: an ant goes hungry."
  }
}
