// Strokes for the tests of journeys. Places are in millimeters.
import shading { vec2 }
import ./tools { Stroke, Tool }
import ./world { World }

pub fn draw_square(edit world: World, x: F32, y: F32) {
  corners = [vec2(-10, -10), vec2(10, -10), vec2(10, 10), vec2(-10, 10), vec2(-10, -10)]
  tools.apply(edit world, Stroke { tool: :cracker, path: corners.map(at => at + vec2(x, y)) })
}

pub fn tap(edit world: World, tool: Tool, x: F32, y: F32) {
  tools.apply(edit world, Stroke { tool, path: [vec2(x, y)] })
}

pub fn lay_wall_across(edit world: World, x: F32) {
  tools.apply(edit world, Stroke { tool: :wall, path: [vec2(x, -5), vec2(x, 195)] })
}

pub fn run(edit world: World, seconds: Int) {
  for _ in 0..seconds * 60 { world.step() }
}

// Gives up after three minutes.
pub fn run_until_ended(edit world: World, number: Int) {
  for _ in 0..180 * 60 {
    if world.logbook.under_way.has(number) { world.step() }
  }
}
