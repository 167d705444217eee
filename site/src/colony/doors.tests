// These cut doors, and measure what's open. Places are in millimeters.
import shading { Vec2, vec2 }
import ./strokes { lay_wall_across, tap }
import ./tools { Stroke, undo }
import ./world { World }

fn drag_door(edit world: World, from: Vec2, to: Vec2) {
  tools.apply(edit world, Stroke { tool: :door, path: [from, to] })
}

// The clear spaces between the ends of the walls that run down the slab at `x`.
fn openings_at(world: World, x: F32) -> List<(F32, F32)> {
  heights = world.yard.obstacles
    .filter(obstacle => obstacle.material == :wall)
    .flat_map(wall => wall.discs.map(disc => disc.center.in_mm()))
    .filter(at => (at.x - x).abs() < 1)
    .sorted_by(at => at.y.to_int_clamped())
  List
    .filled_by(heights.size - 1, k => (heights[k].y + 2.4, heights[k + 1].y - 2.4))
    .filter(((top, bottom)) => top < bottom)
}

fn expect_openings(world: World, x: F32, wanted: [(F32, F32)]) {
  found = openings_at(world, x)
  expect found.size == wanted.size
  for k, (top, bottom) in wanted {
    expect found[k].0.is_near(top, 3) and found[k].1.is_near(bottom, 3)
  }
}

test "a drag across a doorway widens it by the stretch that was dragged over" {
  var world = World(:piano, 4)
  second_wall = copy world.yard.obstacles[2..]
  for (from, to) in [(F32(70), F32(120)), (120, 70)] {
    drag_door(edit world, vec2(160, from), vec2(160, to))
    expect_openings(world, 160, [(70, 120)])
    expect second_wall.all(part => world.yard.obstacles.has(part))
    undo(edit world)
  }

  drag_door(edit world, vec2(160, 90), vec2(160, 130))
  expect_openings(world, 160, [(83, 130)])
}

test "a tap or a drag in the middle of a slit widens it on both sides" {
  var world = World(:slit, 4)
  tap(edit world, :door, 195, 95)
  expect_openings(world, 195, [(84, 106)])
  undo(edit world)
  drag_door(edit world, vec2(195, 80), vec2(195, 110))
  expect_openings(world, 195, [(80, 110)])
}

test "a tap or a drag can be a little beside the wall" {
  var world = World(:bare, 4)
  lay_wall_across(edit world, 200)
  tap(edit world, :door, 206, 40)
  expect_openings(world, 200, [(29, 51)])
  first = openings_at(world, 200)[0]

  tap(edit world, :door, 200, 95)
  drag_door(edit world, vec2(204, 70), vec2(204, 120))
  expect_openings(world, 200, [(29, 51), (70, 120)])
  expect openings_at(world, 200)[0] == first
}
