// Turns the pointer's events into strokes of the chosen tool. The wheel, a second finger or another
// mouse button moves the view instead, and so does any drag in a replay.
import shading { Vec2, vec2 }
import extra/gestures { Motion }
import ../colony/stroke { Stroke, Tool }
import ./session
import ./viewport { Viewport }

pub var tool = Tool.cracker
pub var stroke: Stroke? = none
pub var hovering: Vec2? = none
pub var sight = Viewport()

var pointers = gestures.Pointers()

// A stroke belongs to the pointer that began it. A mouse or a pen may hover while a finger draws.
var last_pressed: Int? = none

pub fn pick_up(chosen: Tool) { @tool = chosen }

pub fn press(event: PointerEvent) {
  @pointers.press(event)
  @last_pressed = event.id
  is_drawing = event.button == 0 and @pointers.count() == 1 and not session.is_watching
  @stroke = if is_drawing { Stroke { tool: @tool, path: [place_of(event)] } } else { none }
}

pub fn move(event: PointerEvent) {
  at = place_of(event)
  @hovering = at
  if owns_stroke(event) and edit @stroke is some(drawn) { drawn.extend_to(at) }
  if @pointers.move(event) is some(motion) and @stroke is none { @sight.follow(motion) }
}

pub fn lift(event: PointerEvent) {
  @pointers.lift(event)
  if owns_stroke(event) and @stroke.take() is some(drawn) { session.apply(drawn) }
}

pub fn cancel(event: PointerEvent) {
  @pointers.cancel(event)
  if owns_stroke(event) { @stroke = none }
}

pub fn leave() { @hovering = none }

fn owns_stroke(event: PointerEvent) -> Bool { @last_pressed == event.id }

fn place_of(event: PointerEvent) -> Vec2 { @sight.place_under(vec2(F32(event.x), F32(event.y))) }

// ## The view

// The journey that the view was last fitted to, and the world's own view while there is one.
var fitted_journey: Int? = none
var sight_of_world: Viewport? = none

// A replay may lie outside the view, as it often does on a phone. So the view takes it in when it
// opens or the window changes, and goes back to where it was afterward.
pub fn fit_to(window: Vec2) {
  watched = session.replay?.journey.number
  if window == @sight.window and watched == @fitted_journey { return }
  if watched != @fitted_journey and @sight_of_world.take() is some(before) { @sight = before }
  if watched is not none and @sight_of_world is none { @sight_of_world = @sight }
  @fitted_journey = watched

  @sight.resize(window, is_upright: is_held_upright())
  if session.replay?.corners() is some((top_left, bottom_right)) {
    @sight.take_in(top_left, bottom_right)
  }
}

// This goes by the browser's whole window, which nothing on the page can change. One that's nearly
// square doesn't count, since the bars above and below leave it a wide picture.
fn is_held_upright() -> Bool {
  (width, height) = Window.size()
  height > width * 6 / 5
}

pub fn turn_wheel(event: PointerEvent) { @sight.follow(gestures.wheel(event, always_zooms: true)) }

pub fn zoom_by(scale: F64) {
  middle = @sight.window.to_f64() / 2
  @sight.follow(Motion { x: middle.x, y: middle.y, scale })
}

pub fn steer_by_key(event: KeyEvent) {
  window = @sight.window.to_f64()
  if gestures.key(event, window.x, window.y) is some(motion) { @sight.follow(motion) }
}
