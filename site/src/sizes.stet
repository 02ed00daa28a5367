// The sizes on the board that depend on each other, or that several files have to agree on. They're
// in the board's own units.

// How far from a knot a press turns its arrow, and how far from a clamp one picks that up.
pub const knot_reach = 32.0
pub const clamp_reach = 23.0

// No span is drawn shorter than this, so those two never meet. It's all the room that the limits
// leave on a phone, before a web leans at all.
pub const shortest_span = 2.0 * (knot_reach + clamp_reach + 1.0)

// How far each thing is drawn from its middle, with its outline. A clamp's is along its span, and
// an ant's is to the tips of its feelers.
pub const knot_radius = 20.0
pub const clamp_half_length = 14.0
pub const ant_half_length = 28.0

// An arrow's head is a triangle. Its shaft is half as wide, and starts under the knot.
pub const arrowhead_length = 19.0
pub const arrowhead_half_width = 14.0
pub const shaft_half_width = arrowhead_half_width / 2.0
pub const shaft_start = 10.0
const arrow_outline = 1.0  // This is half of its stroke in board_parts.css.

// An arrow's tip is this far from its knot, unless it has to stop sooner to leave this much room
// before its span's middle, for a clamp and a little air.
pub const longest_arrow = 47.0
pub const room_beyond_arrow = clamp_half_length + arrow_outline + 2.0

// Even the shortest span has room for a whole head outside the knot.
expect knot_radius + arrowhead_length + room_beyond_arrow <= shortest_span / 2.0

// For labels and presses, a head counts as a disc whose center is this far behind the tip. That
// takes in the tip and both barbs, with their outline.
pub const arrowhead_setback = 14.5
pub const arrowhead_radius = 16.0

expect arrowhead_setback + arrow_outline <= arrowhead_radius

expect (arrowhead_length - arrowhead_setback).hypot(arrowhead_half_width) + arrow_outline
  <= arrowhead_radius
