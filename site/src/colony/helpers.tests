// What any test of the colony may need: making a stroke, seating a crew, letting time pass and
// measuring a doorway. A stroke that's refused fails, as the real one does. Places are in
// millimeters.
import shading { Vec2, vec2 }
import ../rules/roster { Grip, Roster, Ticks }
import ./stroke { Stroke, Tool }
import ./tools
import ./world { World }

// ## Strokes

pub fn use_tool(edit world: World, tool: Tool, path: [Vec2]) {
  tools.apply(edit world, Stroke { tool, path })
}

pub fn tap(edit world: World, tool: Tool, x: F32, y: F32) {
  use_tool(edit world, tool, [vec2(x, y)])
}

pub fn drag(edit world: World, tool: Tool, from: Vec2, to: Vec2) {
  use_tool(edit world, tool, [from, to])
}

// The stroke is 20 mm on a side, and its dough makes a cracker of 25.
pub fn draw_square(edit world: World, x: F32, y: F32) {
  corners = [vec2(-10, -10), vec2(10, -10), vec2(10, 10), vec2(-10, 10), vec2(-10, -10)]
  use_tool(edit world, :cracker, corners.map(at => at + vec2(x, y)))
}

// It runs from the top edge of the slab to the bottom one.
pub fn lay_wall_across(edit world: World, x: F32) {
  drag(edit world, :wall, vec2(x, -5), vec2(x, 195))
}

// ## Crews

// The first twenty ants take the first twenty grips of load 0, without walking to them. The first
// `leaders` of them remember `way_home` for `memory` ticks, and the rest have forgotten it.
pub fn seat_twenty(
  edit roster: Roster,
  way_home: Vec2 = vec2(1, 0),
  leaders: Size = 0,
  memory: Ticks = 0,
) {
  for ant in 0..20 {
    left = if ant < leaders { memory } else { 0 }
    expect roster.take_hold(ant, Grip { load: 0, place: ant }, way_home, left)
  }
}

// ## Time

pub fn run(edit world: World, seconds: Int) {
  for _ in 0..seconds * 60 { world.step() }
}

// Gives up after three minutes.
pub fn run_until_ended(edit world: World, number: Int) {
  for _ in 0..180 * 60 {
    if world.logbook.under_way.has(number) { world.step() }
  }
}

// ## Openings

// The clear spaces between the ends of the walls that run down the slab at `x`.
pub fn openings_at(world: World, x: F32) -> List<(F32, F32)> {
  heights = world.yard.obstacles
    .filter(obstacle => obstacle.material == :wall)
    .flat_map(wall => wall.discs.map(disc => disc.center.in_mm()))
    .filter(at => (at.x - x).abs() < 1)
    .sorted_by(at => at.y.to_int_clamped())
  List
    .filled_by(heights.size - 1, k => (heights[k].y + 2.4, heights[k + 1].y - 2.4))
    .filter(((top, bottom)) => top < bottom)
}

// Each end may be 3 mm out.
pub fn expect_openings(world: World, x: F32, wanted: [(F32, F32)]) {
  found = openings_at(world, x)
  expect found.size == wanted.size
  for k, (top, bottom) in wanted {
    expect found[k].0.is_near(top, 3) and found[k].1.is_near(bottom, 3)
  }
}
