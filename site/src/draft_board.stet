// The workshop's board, on which a draft is drawn to scale and its knots are dragged.
import ./board_parts
import ./design { Design, letter }
import ./edits
import ./labels { Labels }
import ./layout { Layout }
import ./limits
import ./perches { Perches }
import ./pieces
import ./point { Point }
import ./scene
import ./sheet { Sheet }
import ./sizes
import ./workshop

// A knot that a pointer is holding. `grip` is where the pointer began, in centimeters from it.
data Drag { knot: Int, pointer: Int, grip: Point }

// `preview` is the draft as a drag would leave it. That's only an edit once it's let go.
pub view DraftBoard(draft: Design, edit preview: Design?) {
  var drag: Drag? = none
  var pressed: Int? = none

  // The sheet holds still during a drag.
  live area = Sheet(draft)
  live shown = @preview else draft
  live size = scene.shape.size()

  task drop_when_changed {
    restart on draft

    cancel()
  }

  fn pointed_at(event: PointerEvent) -> Point {
    @area.in_cm(Point { x: event.x, y: event.y } * (@size.x / event.width), scene.shape)
  }

  // A press on a knot bubbles to the board, which knows where on the board it was.
  fn grab(event: PointerEvent) {
    knot = @pressed.take() else return
    if event.button != 0 or @drag is not none { return }
    held = draft.knots[knot]
    grip = pointed_at(event) - held.place()
    @drag = Drag { knot, pointer: event.id, grip }
  }

  fn carry(event: PointerEvent) {
    held = @drag else return
    if held.pointer != event.id { return }
    (x, y) = @area.nearest_place(pointed_at(event) - held.grip, scene.shape)
    @preview = edits.edited(draft, :move_knot(held.knot, x, y))
  }

  fn let_go(event: PointerEvent) {
    held = @drag else return
    if held.pointer != event.id { return }
    if @preview?.knots[held.knot] is some(moved) {
      workshop.make(:move_knot(held.knot, moved.x, moved.y))
    }

    cancel()
  }

  fn cancel() {
    @drag = none
    @preview = none
  }

  <svg
    class="draft-board"
    viewBox="0 0 {@size.x} {@size.y}"
    font-size={scene.shape.lettering}
    role="group"
    aria-label="The web"
    on.pointerdown={grab(event)}
    on.pointermove={carry(event)}
    on.pointerup={let_go(event)}
    on.pointercancel={cancel()}
    on.keydown.escape={cancel()}
  >
    <Grid area={@area}/>
    if not @shown.knots.is_empty() {
      <Drawing draft={@shown} area={@area} on.press={@pressed = value}/>
    }
    <g class="rulers"><Figures area={@area}/></g>
  </svg>
}

view Grid(area: Sheet) {
  live shape = scene.shape

  for cm in area.marks(area.left, area.right) {
    <Rule from={area.on_board(cm, area.top, @shape)} to={area.on_board(cm, area.bottom, @shape)}/>
  }
  for cm in area.marks(area.top, area.bottom) {
    <Rule from={area.on_board(area.left, cm, @shape)} to={area.on_board(area.right, cm, @shape)}/>
  }
}

view Rule(from: Point, to: Point) {
  <line class="rule" x1={from.x} y1={from.y} x2={to.x} y2={to.y}/>
}

// These are drawn last, so that not even a cable or a dragged knot can hide one.
view Figures(area: Sheet) {
  for i, figure in area.figures(scene.shape) key i {
    <text class="figure" x={figure.center.x} y={figure.center.y} dy="0.35em">{figure.text}</text>
  }
}

view Drawing(draft: Design, area: Sheet, on.press: Int) {
  live picture = area.picture(draft, scene.shape)
  live seats = Perches(@picture, draft.ants, is_in_play: false)
  live growths = draft.growths()
  live span_labels = Labels.of_draft(@picture, draft, @seats)
  live faults = limits.design_faults(draft)

  for plan in draft.ants key plan.name {
    if plan.nest is some(nest) {
      <g transform={@picture.knots[nest].transform()}><pieces.Nest/></g>
    }
  }
  <board_parts.Rigging drawn={@picture} winch={draft.winch}/>
  for span, plan in draft.spans key span {
    (from, to) = @picture.ends(span)
    <g class="span {plan.stiffness.name}">
      if @faults.any(it => it.is_at_span(span)) {
        <line class="fault" x1={from.x} y1={from.y} x2={to.x} y2={to.y}/>
      }
      <board_parts.Strand drawn={@picture} span={span}/>
    </g>
  }
  for span, spot in @span_labels.places key span {
    if spot is some(place) {
      <board_parts.Tag
        place={place}
        length={@picture.spans[span].length}
        share={if @span_labels.is_crowded { none } else { @growths[span] }}
      />
    }
  }
  for which, plan in draft.ants key plan.name {
    if @seats.crumbs[which] is some(pose) {
      <g class="crumb" transform={pose.at.transform()}><pieces.Crumb name={plan.name}/></g>
    }
    if @seats.waits[which] is some(pose) {
      <g class="ant {plan.name.name}" transform={pose.at.transform(pose.heading + 180.0)}>
        <pieces.AntBody name={plan.name}/>
      </g>
    }
  }
  for span in draft.clamps {
    <g class="clamp" transform={@picture.midway(span)}><pieces.Clamp/></g>
  }
  for number in 0..draft.knots.size {
    <Handle
      draft={draft}
      picture={@picture}
      number={number}
      is_at_fault={@faults.any(it => it.is_at_knot(number))}
      on.press={on.press(number)}
    />
  }
}

view Handle(draft: Design, picture: Layout, number: Int, is_at_fault: Bool, on.press) {
  live knot = draft.knots[number]

  // The keys move a knot the way that they point on the screen. One that's held is a single edit.
  fn nudge(event: KeyEvent) {
    step = if event.shift { 5.0 } else { 1.0 }
    on_screen = match event.key {
      "ArrowLeft" => Point { x: -step }
      "ArrowRight" => Point { x: step }
      "ArrowUp" => Point { y: -step }
      "ArrowDown" => Point { y: step }
      else => return
    }

    event.prevent_default()
    if not event.repeat { workshop.finish_typing() }
    (x, y) = sheet.whole_place(@knot.place() + scene.shape.place(on_screen))
    workshop.type_in(:handle(number), :move_knot(number, x, y))
  }

  // The empty handlers make the knot follow the pointer, whose moves then bubble to the board, and
  // stop a finger on it from scrolling the page.
  <g
    class="knot"
    transform={picture.knots[number].transform()}
    role="button"
    tabindex="0"
    aria-label="Move {letter(number)}"
    aria-description="It's at {@knot.x}, {@knot.y}. Drag it, or press the arrow keys."
    on.pointerdown={on.press()}
    on.pointermove={}
    on.touchstart.prevent={}
    on.keydown={nudge(event)}
  >
    <circle class="halo" class.fault={is_at_fault} r={sizes.knot_reach}/>
    if @knot.arrow is some(exit) and picture.spans_at(number).size > 1 {
      <board_parts.Arrow drawn={picture} knot={number} exit={exit}/>
    }
    <board_parts.Disc letter={letter(number)}/>
  </g>
}
