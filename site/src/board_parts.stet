// The parts of a web that both the game's board and the workshop's draw. None reads the page's
// state.
import ./labels { Place }
import ./layout { Layout, Tether }
import ./pieces
import ./sizes
import ./units
import ./words

pub view Rigging(drawn: Layout, winch: Int, pulled: Int = 0) {
  live pulled_cm = units.in_cm(pulled)
  live rate_at = drawn.shape.winch_figure()

  <Cable drawn={drawn} tether={drawn.peg}/>
  <Cable drawn={drawn} tether={drawn.winch}/>
  <g transform={drawn.peg.end.transform()}><pieces.Peg/></g>
  <g transform={drawn.winch.end.transform()}>
    <pieces.Winch degrees={@pulled_cm * 6.0 - 50.0}/>
    <text class="tag winch-rate" x={@rate_at.x} y={@rate_at.y}>"+{winch} cm/s"</text>
  </g>
}

view Cable(drawn: Layout, tether: Tether) {
  live knot = drawn.knots[tether.knot]

  <line class="cable" x1={@knot.x} y1={@knot.y} x2={tether.end.x} y2={tether.end.y}/>
}

// The stripes are painted on, at every tenth of the span, so they stretch with it.
pub view Strand(drawn: Layout, span: Int) {
  live line = drawn.path(span)
  live thickness = drawn.thickness(span)

  <path class="edge" d={@line} stroke-width={@thickness + 2.5}/>
  <path class="rubber" d={@line} stroke-width={@thickness}/>
  <path class="stripes" d={@line} stroke-width={@thickness} pathLength="10"/>
}

pub view Tag(place: Place, length: Int, share: Int?) {
  <text class="tag" transform={place.center.transform(place.slant)} y="0.35em">
    {words.length(length)}
    if share is some(growth) { <tspan class="growth">" {words.rate(growth)}/s"</tspan> }
  </text>
}

// An arrow's path from where the shaft meets the head, round the tip and back along the shaft.
const arrow_from_neck = trace_arrow()

fn trace_arrow() -> Text {
  (length, half_width) = (sizes.arrowhead_length, sizes.arrowhead_half_width)
  barb = half_width - sizes.shaft_half_width
  head = "v-{barb}l{length} {half_width}-{length} {half_width}v-{barb}"
  "{head}H{sizes.shaft_start}v-{2.0 * sizes.shaft_half_width}z"
}

pub view Arrow(drawn: Layout, knot: Int, exit: Int) {
  live neck = (drawn.arrow_length(exit) - sizes.arrowhead_length).to_fixed(1)

  <path
    class="arrow"
    transform="rotate({drawn.bearing(knot, exit).to_fixed(1)})"
    d="M{@neck} -{sizes.shaft_half_width}{arrow_from_neck}"
  />
}

pub view Disc(letter: Str) {
  <circle class="disc" r="18"/>
  <text class="letter" y="6">{letter}</text>
}
