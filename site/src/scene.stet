// Where things are on the board just now, and what a pointer is doing with them.
import widgets/toasts
import ./labels { Labels }
import ./layout { Layout, Shape }
import ./perches { Perches }
import ./point { Point }
import ./session

// A clamp that a pointer is holding. `at` is none until the pointer has moved.
data Drag { clamp: Int, pointer: Int, at: Point? = none }

var drag: Drag? = none
pub var shape = shape_for_window()

pub live picture = Layout(session.level.design.homes(), session.game.web.spans, shape: @shape)
pub live seats = Perches(@picture, session.level.design.ants)
pub live span_labels = Labels(@picture, session.game, @seats)
pub live drop_target = if @drag?.at is some(spot) { @picture.span_near(spot) } else { none }

fn shape_for_window() -> Shape {
  (width, _) = Window.size()
  if width < 600 { :upright } else { :wide }
}

task follow_window {
  loop {
    await Window.wait_for(["resize"])
    @shape = shape_for_window()
  }
}

pub fn press_span(span: Int) {
  if session.game.web.clamps.find(span) is some(clamp) {
    session.choose_clamp(clamp)
  } else if session.next_clamp is some(clamp) {
    session.move_clamp(clamp, span)
  } else if session.game.web.spans.size > 1 {
    toasts.show("This web has no clamps.")
  } else {
    toasts.show("There's no clamp for this rope, since one span must always stay free.")
  }
}

pub fn grab(clamp: Int, event: PointerEvent) {
  if not session.can_move or event.button != 0 { return }
  session.choose_clamp(clamp)
  @drag = Drag { clamp, pointer: event.id }
}

pub fn carry(event: PointerEvent) {
  if edit @drag is some(held) and held.pointer == event.id {
    held.at = Point { x: event.x, y: event.y } * (@shape.size().x / event.width)
  }
}

pub fn let_go(event: PointerEvent) {
  held = @drag else return
  if held.pointer != event.id { return }
  if @drop_target is some(span) { session.move_clamp(held.clamp, span) }
  @drag = none
}

pub fn cancel_drag() { @drag = none }

// Where a clamp has been dragged to, if it's being dragged.
pub fn carried_to(clamp: Int) -> Point? {
  if @drag is some(held) and held.clamp == clamp { held.at } else { none }
}
