// Turns the pointer's events into strokes of the chosen tool. A second finger or another mouse
// button moves the view instead, and so does any drag in a replay.
import shading { Vec2, vec2 }
import extra/gestures
import ../colony/stroke { Stroke, Tool }
import ./session
import ./sight

pub var tool = Tool.cracker
pub var stroke: Stroke? = none
pub var hovering: Vec2? = none

var pointers = gestures.Pointers()

// A stroke belongs to the pointer that began it. A mouse or a pen may hover while a finger draws.
var last_pressed: Int? = none

pub fn pick_up(chosen: Tool) { @tool = chosen }

pub fn press(event: PointerEvent) {
  @pointers.press(event)
  @last_pressed = event.id
  is_drawing = event.button == 0 and @pointers.count() == 1 and not session.is_watching
  @stroke = if is_drawing { Stroke { tool: @tool, path: [place_of(event)] } } else { none }
}

pub fn move(event: PointerEvent) {
  at = place_of(event)
  @hovering = at
  if owns_stroke(event) and edit @stroke is some(drawn) { drawn.extend_to(at) }
  if @pointers.move(event) is some(motion) and @stroke is none { sight.follow(motion) }
}

pub fn lift(event: PointerEvent) {
  @pointers.lift(event)
  if owns_stroke(event) and @stroke.take() is some(drawn) { session.apply(drawn) }
}

pub fn cancel(event: PointerEvent) {
  @pointers.cancel(event)
  if owns_stroke(event) { @stroke = none }
}

pub fn leave() { @hovering = none }

fn owns_stroke(event: PointerEvent) -> Bool { @last_pressed == event.id }

fn place_of(event: PointerEvent) -> Vec2 {
  sight.current.place_under(vec2(F32(event.x), F32(event.y)))
}
