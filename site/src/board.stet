// The board: the web on its picnic cloth, between the peg and the winch.
import ./ants_layer
import ./layout { Layout, Tether }
import ./level
import ./pieces
import ./session
import ./units
import ./words

live picture = Layout(session.level.knots, session.game.web.spans)
live shares = session.game.web.shares(session.game.pull)

pub view Board() {
  live game = session.game

  <svg class="board" viewBox="0 0 {layout.width} {layout.height}" role="group" aria-label="The web">
    <Cloth/>
    for walker in @game.ants key walker.errand.name {
      <g transform={@picture.knots[walker.errand.nest].transform()}><pieces.Nest/></g>
    }
    <Rigging/>
    for span in 0..@game.web.spans.size { <Rope span={span}/> }
    for clamp, span in @game.web.clamps key clamp { <Clamp span={span}/> }
    for knot, span in @game.web.arrows key knot { <Knot knot={knot} exit={span}/> }
    <ants_layer.Ants
      ants={@game.ants}
      picture={@picture}
      arrows={@game.web.arrows}
      tick={@game.tick}
    />
  </svg>
}

// The checks shrink as the view zooms out.
view Cloth() {
  <defs>
    <pattern
      id="checks"
      width="96"
      height="96"
      patternUnits="userSpaceOnUse"
      patternTransform="{@picture.peg.end.transform()} scale({@picture.zoom.to_fixed(4)})"
    >
      <rect class="check" width="48" height="96"/>
      <rect class="check" width="96" height="48"/>
    </pattern>
  </defs>
  <rect width="100%" height="100%" fill="url(#checks)"/>
}

view Rigging() {
  live pulled_cm = units.in_cm(session.game.pull * session.game.tick)

  <Cable tether={@picture.peg}/>
  <Cable tether={@picture.winch}/>
  <g transform={@picture.peg.end.transform()}><pieces.Peg/></g>
  <g transform={@picture.winch.end.transform()}>
    <pieces.Winch degrees={@pulled_cm * 6.0 - 50.0}/>
    <text class="tag winch-rate" y="56">"+{session.level.winch} cm/s"</text>
  </g>
}

view Cable(tether: Tether) {
  live knot = @picture.knots[tether.knot]

  <line class="cable" x1={@knot.x} y1={@knot.y} x2={tether.end.x} y2={tether.end.y}/>
}

// The transform for something in the middle of a span, turned to lie along it the right way up.
fn midway(span: Int) -> Text {
  (from, to) = @picture.ends(span)
  from.toward(to, 0.5).transform(((to - from).angle() + 90.0).floor_mod(180.0) - 90.0)
}

// The stripes are painted on, at every tenth of the span, so they stretch with it.
view Rope(span: Int) {
  live rope = @picture.spans[span]
  live ends = @picture.ends(span)
  live outline = "M{@ends.0.x} {@ends.0.y}L{@ends.1.x} {@ends.1.y}"
  live thickness = (10.0 + F64(@rope.stiffness.value) * 1.5) / @picture.stretches[span].pow(0.3)
  live growth = units.in_cm(@shares[span] * units.ticks_per_second)

  <g class="span {@rope.stiffness.name}">
    <path class="edge" d={@outline} stroke-width={@thickness + 2.5}/>
    <path class="rubber" d={@outline} stroke-width={@thickness}/>
    <path class="stripes" d={@outline} stroke-width={@thickness} pathLength="10"/>
    <text class="tag" transform={midway(span)} y="-23">
      {words.length(units.in_cm(@rope.length))}
      if not session.game.web.is_clamped(span) {
        <tspan class="growth">" +{@growth.to_fixed(1)}/s"</tspan>
      }
    </text>
  </g>
}

view Clamp(span: Int) {
  <g class="clamp" transform={midway(span)}><pieces.Clamp/></g>
}

view Knot(knot: Int, exit: Int) {
  <g class="knot" transform={@picture.knots[knot].transform()}>
    <path
      class="arrow"
      transform="rotate({@picture.bearing(knot, exit).to_fixed(1)})"
      d="M10-7h14v-7l19 14-19 14v-7h-14z"
    />
    <circle r="18"/>
    <text y="6">{level.letter(knot)}</text>
  </g>
}
