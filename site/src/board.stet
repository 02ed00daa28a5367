// The game's board: the web on its picnic cloth, between the peg and the winch.
import ./ants_layer
import ./board_parts
import ./design
import ./footprints
import ./patch { Patch }
import ./perches
import ./pieces
import ./scene
import ./session
import ./sizes
import ./words

live picture = scene.picture
live shares = session.game.web.shares(session.game.pull)

pub view Board() {
  live game = session.game

  // A drag belongs to one web, and a board that's off the page can't hear it end.
  task start_empty_handed {
    restart on session.source

    scene.cancel_drag()
  }

  // A press on the board leaves the focus on the winch's button, so that Space goes on working it.
  <svg
    class="board"
    class.locked={not session.can_move}
    viewBox="0 0 {scene.shape.size().x} {scene.shape.size().y}"
    font-size={scene.shape.lettering}
    role="group"
    aria-label="The web"
    on.mousedown={event.prevent_default()}
    on.pointermove={scene.carry(event)}
    on.pointerup={scene.let_go(event)}
    on.pointercancel={scene.cancel_drag()}
  >
    <Cloth/>
    for walker in @game.ants key walker.errand.name {
      <g transform={@picture.knots[walker.errand.nest].transform()}><pieces.Nest/></g>
    }
    <board_parts.Rigging
      drawn={@picture}
      winch={session.level.design.winch}
      pulled={@game.pull * @game.tick}
    />
    <ants_layer.Route
      walker={@game.ants[session.followed]}
      stops={session.trips[session.followed].stops}
      picture={@picture}
    />
    for span in 0..@game.web.spans.size { <PressableSpan span={span}/> }
    for clamp, span in @game.web.clamps key clamp { <Clamp clamp={clamp} span={span}/> }
    for knot, span in @game.web.arrows key knot { <Knot knot={knot} exit={span}/> }
    <ants_layer.Ants now={@game} picture={@picture} seats={scene.seats}/>

    // Ants are drawn over the knots, and knots over the clamps, so a covered clamp is drawn again.
    for clamp, span in @game.web.clamps key clamp {
      spot = scene.carried_to(clamp) else @picture.middle(span)
      if ants_layer.covers(@game, @picture, scene.seats, spot) {
        <g class="over-ants" transform={clamp_transform(clamp, span)}><pieces.Clamp/></g>
      }
    }
  </svg>
}

// The growth figures and the lengths that the board has no room for.
pub view GrowthList() {
  if scene.span_labels.is_crowded {
    <ul class="growth-list" aria-label="Each span's growth">
      for span, plan in session.level.design.spans key span {
        has_no_label = scene.span_labels.places[span] is none
        <li class.with-length={has_no_label}>
          <strong>{plan.name()}</strong>
          if has_no_label { " {words.length(@picture.spans[span].length)}" }
          if session.game.web.is_clamped(span) {
            " clamped"
          } else {
            <span>" {words.rate(@shares[span])} cm/s"</span>
          }
        </li>
      }
    </ul>
  }
}

// The checks shrink as the view zooms out.
view Cloth() {
  <defs>
    <pattern
      id="checks"
      width="96"
      height="96"
      patternUnits="userSpaceOnUse"
      patternTransform="{@picture.peg.end.transform()} scale({@picture.zoom.to_fixed(4)})"
    >
      <rect class="check" width="48" height="96"/>
      <rect class="check" width="96" height="48"/>
    </pattern>
  </defs>
  <rect width="100%" height="100%" fill="url(#checks)"/>
}

view PressableSpan(span: Int) {
  live plan = session.level.design.spans[span]
  live is_clamped = session.game.web.is_clamped(span)

  <Pressable
    class="span {@plan.stiffness.name}"
    class.target={scene.drop_target == span and not @is_clamped}
    aria-label="Clamp {@plan.name()}"
    aria-description="{@plan.stiffness.name} rubber"
    aria-pressed={@is_clamped}
    on.press={scene.press_span(span)}
  >
    <path class="reach" d={@picture.path(span)}/>
    <board_parts.Strand drawn={@picture} span={span}/>
    if scene.span_labels.places[span] is some(place) {
      has_growth = not @is_clamped and not scene.span_labels.is_crowded
      <board_parts.Tag
        place={place}
        length={@picture.spans[span].length}
        share={if has_growth { @shares[span] } else { none }}
      />
    }
  </Pressable>
}

fn clamp_transform(clamp: Int, span: Int) -> Text {
  scene.carried_to(clamp)?.transform() else @picture.midway(span)
}

view Clamp(clamp: Int, span: Int) {
  live has_rivals = session.game.web.clamps.size > 1

  // The empty handlers make the clamp follow the pointer, whose moves then bubble to the board,
  // and stop a finger on it from scrolling the page.
  <g
    class="clamp"
    transform={clamp_transform(clamp, span)}
    on.pointerdown={scene.grab(clamp, event)}
    on.pointermove={}
    on.touchstart.prevent={}
  >
    <circle
      class="halo"
      class.next={@has_rivals and session.next_clamp == clamp}
      r={sizes.clamp_reach}
    />
    <pieces.Clamp/>
  </g>
}

// A knot at the end of a single span has only one way out, and so has no arrow to turn.
view Knot(knot: Int, exit: Int) {
  live letter = design.letter(knot)
  live target = design.letter(@picture.spans[exit].other_end(knot))

  <g class="knot" transform={@picture.knots[knot].transform()}>
    if @picture.spans_at(knot).size == 1 {
      <board_parts.Disc letter={@letter}/>
    } else {
      <Pressable
        aria-label="Turn {@letter}, which points to {@target}"
        on.press={session.point_arrow(knot, @picture.next_clockwise(knot, exit))}
      >
        <circle class="halo" r={sizes.knot_reach}/>
        <Grip knot={knot} piece={footprints.arrowhead(@picture, knot, exit)}/>
        if perches.has_stand_in(session.game, knot) {
          <Grip knot={knot} piece={footprints.stand_in(@picture, knot, exit)}/>
        }
        <board_parts.Arrow drawn={@picture} knot={knot} exit={exit}/>
        <board_parts.Disc letter={@letter}/>
      </Pressable>
    }
  </g>
}

// An arrowhead, or a letter that's written beside its knot, takes presses only through this.
view Grip(knot: Int, piece: Patch) {
  live grip = footprints.grip(@picture, piece)
  live at = @grip.from - @picture.knots[knot]

  <circle class="grip" cx={@at.x} cy={@at.y} r={@grip.radius}/>
}

// SVG has no buttons of its own.
view Pressable(on.press, children: view(), ...g) {
  fn press() {
    if session.can_move { on.press() }
  }

  <g
    ...
    role="button"
    tabindex="0"
    aria-disabled={not session.can_move}
    on.click={press()}
    on.keydown.enter.prevent={press()}
    on.keydown.space.prevent={press()}
  >
    children()
  </g>
}
