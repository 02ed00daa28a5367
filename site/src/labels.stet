// Where each span's label goes, so that nothing else on the board touches it.
import ./design { Design }
import ./footprints
import ./game { Game }
import ./layout { Layout, Pose }
import ./limits
import ./patch { Patch, disc }
import ./perches { Perches }
import ./point { Point }
import ./web
import ./words

// A web with more spans than this has room for its growth figures only now and then, so it always
// counts as crowded.
const most_spans_with_room = 8

// How often to start again, with a label that found no room going first.
const most_tries = 6

pub data Place { center: Point, slant: F64 }

// There's a place for each span's label. On a crowded board, that only has room for its length.
// A label that found no room at all has none, and its length is listed under the buttons.
pub data Labels { places: List<Place?>, is_crowded: Bool }

pub fn Labels.do_all_fit(self) -> Bool { @places.all(place => place is not none) }

// Room is kept for every ring and stand-in letter that could appear, so that labels don't hop about
// as those come and go. That's only given up as a last resort.
pub fn Labels.new(picture: Layout, now: Game, seats: Perches) -> Labels {
  growths = web.growths(now.web.spans, now.web.clamps, now.pull)
  roomy = fullest(picture, growths, pieces_in_play(picture, now, seats, keeps_room: true))
  if roomy.do_all_fit() { return roomy }
  arrange(
    picture,
    growths,
    pieces_in_play(picture, now, seats, keeps_room: false),
    is_crowded: true,
  )
}

// The workshop lists every length anyway, so a draft with far too many spans isn't searched.
pub fn Labels.of_draft(picture: Layout, draft: Design, seats: Perches) -> Labels {
  if picture.spans.size > 2 * limits.most_spans { return Labels { places: [], is_crowded: true } }

  arrows = draft.knots.map(knot => knot.arrow)
  clamps = draft.clamps.map(span => footprints.clamp(picture, span, false))
  pieces = pieces_on(picture, arrows, clamps, seats.crumbs, seats.waits.filter_map(it => it))
  fullest(picture, draft.growths(), pieces)
}

// Labels with their growth if they all fit, and otherwise lengths alone.
fn fullest(picture: Layout, growths: [Int?], pieces: [Patch]) -> Labels {
  if picture.spans.size <= most_spans_with_room {
    with_growth = arrange(picture, growths, pieces, is_crowded: false)
    if with_growth.do_all_fit() { return with_growth }
  }

  arrange(picture, growths, pieces, is_crowded: true)
}

// A label's center is this fraction of the way along its span, and this far out from it.
data Spot { fraction: F64, offset: F64 }

// The best spot is beside the middle of the span, on its outer side. The rest are in order of how
// far they are from that.
const spots = List
  .filled_by(15, step => 0.15 + 0.05 * F64(step))
  .flat_map(fraction => List.filled_by(12, step => Spot {
    fraction,
    offset: 21.0 + 3.0 * F64(step),
  }))
  .flat_map(spot => [spot, Spot { ..spot, offset: -spot.offset }])
  .sorted_by(spot => {
    inner_side = if spot.offset < 0.0 { 10.0 } else { 0.0 }
    150.0 * (spot.fraction - 0.5).abs() + (spot.offset.abs() - 27.0).abs() + inner_side
  })

// A label should lie along its span, within `reach` of it, and nearer to it than to any other.
data Liberty { reach: F64 = 42.0, turn: F64 = 0.0, leeway: F64 = 0.0 }

// A length that can't do that may go further out, turn by some degrees, or at worst be a little
// nearer to another span.
const liberties = [Liberty {}] + [0.0, 15.0].flat_map(leeway => {
  turns = [0.0, -15.0, 15.0, -30.0, 30.0, -45.0, 45.0, -60.0, 60.0, -75.0, 75.0, 90.0]
  turns.map(turn => Liberty { reach: 54.0, turn, leeway })
})

fn arrange(picture: Layout, growths: [Int?], pieces: [Patch], is_crowded: Bool) -> Labels {
  widths = List.filled_by(picture.spans.size, span => {
    growth = if not is_crowded and growths[span] is some(share) {
      " {words.rate(share)}/s"
    } else {
      ""
    }

    width_in_ems(words.length(picture.spans[span].length) + growth)
  })

  ropes = footprints.ropes(picture)
  allowed = liberties[..if is_crowded { liberties.size } else { 1 }]
  var order = List.filled_by(ropes.size, span => Int(span)), tries = 0
  loop {
    var places: List<Place?> = List.filled(ropes.size, none)
    var taken: List<Patch> = copy pieces, stuck: Int? = none
    for span in order {
      other_ropes = ropes[..span] + ropes[span + 1..]
      if find_room(picture, span, widths[span], allowed, other_ropes, taken) is some(place) {
        places[span] = place
        taken.push(place.patch(widths[span], picture.shape.lettering))
      } else {
        stuck = span
      }
    }

    // If even the label that went first had no room, no order will fit them all.
    tries += 1
    if stuck is some(first) and places[order[0]] is not none and tries < most_tries {
      order = [first] + order.filter(span => span != first)
    } else {
      return Labels { places, is_crowded }
    }
  }
}

// The best of the spots that need the least liberty.
fn find_room(
  picture: Layout,
  span: Int,
  ems: F64,
  allowed: [Liberty],
  other_ropes: [Patch],
  taken: [Patch],
) -> Place? {
  (from, to) = picture.ends(span)
  (slant, lettering) = (picture.slant(span), picture.shape.lettering)
  outward = Point.at_angle(slant + if picture.is_top_outside(span) { -90.0 } else { 90.0 })
  obstacles = other_ropes + taken

  var found: Place? = none, worth_trying = allowed.size
  for spot in spots {
    if worth_trying == 0 { break }
    center = from.toward(to, spot.fraction) + outward * spot.offset

    // No turn can help a label whose very middle is covered.
    if obstacles.any(it => it.touches(disc(center, lettering * half_height))) { continue }
    for rank, liberty in allowed[..worth_trying] {
      if spot.offset.abs() > liberty.reach { continue }
      own_ground = spot.offset.abs() - liberty.leeway
      if other_ropes.any(it => center.distance_to(it.from, it.to) <= own_ground) { continue }

      place = Place { center, slant: slant + liberty.turn }
      room = place.patch(ems, lettering)
      if obstacles.any(it => it.touches(room)) { continue }
      found = place
      worth_trying = rank
      break
    }
  }

  found
}

// These are the widths of bold Arial, which board_parts.css asks for, with a little to spare.
fn width_in_ems(text: Str) -> F64 {
  text.bytes.sum(letter => match letter {
    ' ' | '.' | '/' => 0.28
    'm' => 0.89
    else => 0.58
  })
}

// In ems. It's enough for a patch's round ends to take in the corners of a line that's 1.2 high.
const half_height = 0.68

fn Place.patch(self, ems: F64, lettering: F64) -> Patch {
  half = Point.at_angle(@slant) * (lettering * (ems / 2.0 - 0.3))
  Patch { from: @center - half, to: @center + half, radius: lettering * half_height }
}

fn pieces_in_play(picture: Layout, now: Game, seats: Perches, keeps_room: Bool) -> List<Patch> {
  var others = List<Patch>()
  for knot, exit in now.web.arrows {
    if keeps_room or perches.has_stand_in(now, knot) {
      others.push(footprints.stand_in(picture, knot, exit))
    }
  }

  for clamp, span in now.web.clamps {
    others.push(footprints.clamp(picture, span, keeps_room or now.clamp_queue.first() == clamp))
  }

  pieces_on(
    picture,
    now.web.arrows.map(exit => some(exit)),
    others,
    seats.crumbs,
    seats.waiting(now),
  )
}

// All that a label keeps clear of on either board, apart from ropes and other labels. `others` has
// the clamps, with any rings and stand-in letters.
fn pieces_on(
  picture: Layout,
  arrows: [Int?],
  others: [Patch],
  crumbs: [Pose?],
  waiting: [Pose],
) -> List<Patch> {
  var found = footprints.knots(picture) + footprints.fixtures(picture)
  for knot, arrow in arrows {
    if arrow is some(exit) { found.push(footprints.arrowhead(picture, knot, exit)) }
  }

  found + others + crumbs.filter_map(it => it).map(footprints.crumb) + waiting.map(footprints.ant)
}
