// Turns the pointer's events into strokes of the chosen tool.
import shading { Vec2, vec2 }
import ../colony/tools { Stroke, Tool }
import ./session
import ./viewport { Viewport }

pub var tool = Tool.cracker
pub var stroke: Stroke? = none
pub var sight = Viewport()

pub fn pick_up(chosen: Tool) { @tool = chosen }

pub fn fit_to(window: Vec2) { @sight.resize(window) }

pub fn press(event: PointerEvent) { @stroke = Stroke { tool: @tool, path: [place_of(event)] } }

pub fn move(event: PointerEvent) {
  at = place_of(event)
  if edit @stroke is some(drawn) { drawn.extend_to(at) }
}

pub fn lift() {
  if @stroke.take() is some(drawn) { session.apply(drawn) }
}

pub fn cancel() { @stroke = none }

fn place_of(event: PointerEvent) -> Vec2 { @sight.place_under(vec2(F32(event.x), F32(event.y))) }
