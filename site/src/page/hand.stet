// Turns the pointer's events into strokes of the chosen tool. The wheel, a second finger or another
// mouse button moves the view instead.
import shading { Vec2, vec2 }
import extra/gestures { Motion }
import ../colony/tools { Stroke, Tool }
import ./session
import ./viewport { Viewport }

pub var tool = Tool.cracker
pub var stroke: Stroke? = none
pub var hovering: Vec2? = none
pub var sight = Viewport()

var pointers = gestures.Pointers()

pub fn pick_up(chosen: Tool) { @tool = chosen }

pub fn press(event: PointerEvent) {
  @pointers.press(event)
  is_drawing = event.button == 0 and @pointers.count() == 1
  @stroke = if is_drawing { Stroke { tool: @tool, path: [place_of(event)] } } else { none }
}

pub fn move(event: PointerEvent) {
  at = place_of(event)
  @hovering = at
  if edit @stroke is some(drawn) { drawn.extend_to(at) }
  if @pointers.move(event) is some(motion) and @stroke is none { @sight.follow(motion) }
}

pub fn lift(event: PointerEvent) {
  @pointers.lift(event)
  if @stroke.take() is some(drawn) { session.apply(drawn) }
}

pub fn cancel(event: PointerEvent) {
  @pointers.cancel(event)
  @stroke = none
}

pub fn leave() { @hovering = none }

fn place_of(event: PointerEvent) -> Vec2 { @sight.place_under(vec2(F32(event.x), F32(event.y))) }

// ## The view

pub fn fit_to(window: Vec2) {
  if window != @sight.window { @sight.resize(window) }
}

pub fn turn_wheel(event: PointerEvent) { @sight.follow(gestures.wheel(event, always_zooms: true)) }

pub fn zoom_by(scale: F64) {
  middle = @sight.window.to_f64() / 2
  @sight.follow(Motion { x: middle.x, y: middle.y, scale })
}

pub fn steer_by_key(event: KeyEvent) {
  window = @sight.window.to_f64()
  if gestures.key(event, window.x, window.y) is some(motion) { @sight.follow(motion) }
}
