// What's wrong with a draft or a par, in words.
import ./design { Design, letter }
import ./limits { Fault }
import ./replay { Win }
import ./words

pub fn about(fault: Fault, draft: Design) -> Text {
  (knots, spans) = (draft.knots, draft.spans)
  match fault {
    :title => "The title must have 1 to {limits.longest_title} characters."
    :winch => "The winch must pull 1 to {limits.fastest_winch} cm/s, not {draft.winch}."
    :knot_count => "A web must have 2 to {limits.most_knots} knots, not {knots.size}."
    :too_wide(left, right) =>
      too_far(left, right, "{knots[right].x - knots[left].x} cm apart in x", limits.width)
    :too_tall(top, bottom) =>
      too_far(top, bottom, "{knots[bottom].y - knots[top].y} cm apart in y", limits.height)
    :near_knot(knot, other) =>
      "{letter(knot)} is too near {letter(other)}. Knots must be {limits.knot_gap} cm apart."
    :near_span(knot, span) =>
      "{letter(knot)} is too near {spans[span].name()}. It must be {limits.span_gap} cm away."
    :span_count => "A web can have {limits.most_spans} spans at most, not {spans.size}."
    :unjoined([knot]) => "{letter(knot)} isn't joined to the rest."
    :unjoined(strays) => "{words.listed(strays.map(letter))} aren't joined to the rest."
    :crossing(span, other) => "{spans[span].name()} crosses {spans[other].name()}."
    :doubled(span, _) => "{spans[span].name()} is doubled."
    :no_free_span => "No span is free. Take a clamp off one."
    :no_ants => "There's no ant. A web must have 1 to 4."
    :no_nest(name) => "{name.label} has no nest. Choose a knot for it."
    :no_crumb(name) => "{name.label} has no crumb. Choose a knot for it."
    :crumb_at_nest(name) => "{name.label}'s crumb must be away from its nest."
    :strength(name) => "{name.label}'s strength must be 1 to {limits.most_strength} s."
    :start(name) => "{name.label}'s start must be at 0 to {limits.latest_start} s."
  }
}

fn too_far(one: Int, other: Int, how_far: Str, room: Int) -> Text {
  "{letter(one)} and {letter(other)} are {how_far}. The knots must fit within {room} cm."
}

pub fn all(title: Str, draft: Design) -> List<Text> {
  limits.faults(title, draft).map(fault => about(fault, draft))
}

pub fn about_par(given: Str) -> Text {
  "Par must be whole seconds from 1 to {limits.longest_par}, not {given}."
}

// Why the Par field refuses this text, if it does. Blank text chooses the fastest win's par.
pub fn about_typed_par(text: Str) -> Text? {
  if text.is_blank() or limits.parse_par(text) is not none { return none }
  about_par("“{text}”")
}

// Why there's no link to a web whose Show me misses its chosen par.
pub fn about_missed_par(won: Win) -> Text {
  "A link's Show me must win within par. To share this web, win it faster, or make par {won.par_seconds()} s or more."
}
