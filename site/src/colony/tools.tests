import shading { Vec2, direction, vec2 }
import ../rules/clearance { Disc }
import ../rules/yard { Obstacle }
import ./helpers { drag, draw_square, expect_openings, lay_wall_across, tap, use_tool }
import ./refusal { Refusal }
import ./stroke { Tool }
import ./undoing { undo }

test "a wall cuts off the way home, and a door opens it again" {
  var world = World(:bare, 1)
  expect tap(edit world, :door, 150, 50) fails Refusal.no_wall
  lay_wall_across(edit world, 150)
  expect world.home.bearing(vec2(100, 50)) is none
  expect tap(edit world, :door, 100, 50) fails Refusal.no_wall

  tap(edit world, :door, 155, 50)
  expect world.home.bearing(vec2(100, 50)) is some(way) and way.x > 0.95
  expect world.room.at(vec2(150, 60)) > 0 and world.room.at(vec2(150, 64)) < 0
}

test "a drawn cracker lands where it was drawn, and a wall stops on each side of it" {
  var world = World(:bare, 1)
  use_tool(edit world, :cracker, [vec2(135, 80), vec2(165, 80), vec2(150, 110), vec2(135, 80)])
  expect world.yard.loads[0].covers(vec2(150, 90)) and world.yard.loads[0].covers(vec2(165, 80))

  lay_wall_across(edit world, 150)
  expect world.yard.obstacles.size == 2 and world.room.at(vec2(150, 90)) > 5
  expect tap(edit world, :pebble, 150, 90) fails Refusal.no_room
}

test "nothing can be built on the nest" {
  var world = World(:bare, 1)
  expect tap(edit world, each(Tool.wall, :pebble), 280, 95) fails Refusal.no_room
}

test "the eraser takes whole pebbles and crackers, and only what it rubs of a wall" {
  var world = World(:bare, 1)
  for y in [F32(50), 150] { tap(edit world, :pebble, 50, y) }
  tap(edit world, :cracker, 100, 50)
  lay_wall_across(edit world, 150)
  drag(edit world, :erase, vec2(0, 50), vec2(200, 50))
  expect world.yard.loads.is_empty()
  expect world.yard.obstacles.map(obstacle => obstacle.material) == [:pebble, :wall, :wall]
}

test "a seventeenth cracker is refused" {
  var world = World(:bare, 1)
  for k in 0..16 { tap(edit world, :cracker, F32(30 + k * 14), 95) }
  expect tap(edit world, :cracker, 30, 20) fails Refusal.too_many_crackers
}

// Each disc on the slab, with what it's made of.
fn discs_in(world: World) -> List<(yard.Material, Disc)> {
  world.yard.obstacles.flat_map(obstacle => obstacle.discs.map(disc => (obstacle.material, disc)))
}

test "a door or the eraser takes the bricks within its reach, and leaves everything else" (
  seed: u8,
  brick: u8,
) {
  var world = World(:garden, seed)
  tap(edit world, :cracker, 170, 95)
  drag(edit world, :wall, vec2(140, 100), vec2(240, 70))
  before = discs_in(world)

  // The garden's own wall comes first, and has no pebble near it.
  aim = before[Int(brick) % 100].1.center.in_mm()
  (tool, reach) = each((Tool.door, F32(11)), (Tool.erase, F32(6)))
  tap(edit world, tool, aim.x, aim.y)

  kept = before.filter(((_, disc)) => (disc.center.in_mm() - aim).length() - 2.4 >= reach)
  after = discs_in(world)
  expect kept.size < before.size
  expect after.size == kept.size and kept.all(disc => after.has(disc))
}

test "rubbing out nothing makes no difference to a crew that's stuck" {
  set_time_limit(2m)
  var world = World.under_way(:trap, 0)
  var twin = copy world
  for tick in 0..60 * 60 {
    if tick % 600 == 0 { tap(edit world, :erase, 5, 5) }
    world.step()
    twin.step()
    for id, haul in twin.hauls {
      expect world.hauls[id].mood == haul.mood
      expect world.hauls[id].progress.stalled == haul.progress.stalled
    }
  }
}

test "a wall that's laid across the nest is left out over the mound, and is undone as one" {
  var world = World.under_way(:bare, 4)
  drag(edit world, :wall, vec2(288, 0), vec2(288, 190))
  expect world.yard.obstacles.size == 2
  expect_openings(world, 288, [(78, 112)])

  undo(edit world)
  expect world.yard.obstacles.is_empty()
}

// How far a pebble reaches from a place, in one direction.
fn reach_of(pebble: Obstacle, from: Vec2, way: Vec2) -> F32 {
  reaches = pebble.discs.map(disc => (disc.center.in_mm() - from).dot(way) + disc.radius_in_mm())
  reaches.max() else panic("a pebble has discs")
}

test "a pebble is centered where its stroke began, and is from 7 to 40 mm across" {
  var world = World.under_way(:bare, 4)
  cases: List<(Vec2, Vec2, F32)> = [
    (vec2(60, 95), vec2(60, 95), 14),
    (vec2(100, 40), vec2(103.2, 40), 7),
    (vec2(160, 95), vec2(170, 95), 20),
    (vec2(220, 95), vec2(280, 95), 40),
  ]
  for k, (from, to, narrowest) in cases {
    drag(edit world, :pebble, from, to)
    pebble = world.yard.obstacles[k]
    ways = List.filled_by(360, degrees => direction(F32(degrees).to_radians()))
    reaches = ways.map(way => (reach_of(pebble, from, way), reach_of(pebble, from, -way)))
    expect reaches.map(((ahead, behind)) => ahead + behind).min()?.is_near(narrowest, 0.02) == true
    expect reaches.all(((ahead, behind)) => ahead.is_near(behind, 0.01))
  }
}

test "the eraser spares a cracker that it only brushes, but not a pebble" {
  var world = World.under_way(:bare, 4)
  draw_square(edit world, 100, 95)
  drag(edit world, :pebble, vec2(140, 95), vec2(144, 95))
  tap(edit world, :erase, 115, 95)
  expect world.yard.loads.size == 1 and world.yard.obstacles.size == 1
  expect world.history.changes.last()?.tool == :pebble

  tap(edit world, :erase, 140, 86.5)
  expect world.yard.loads.size == 1 and world.yard.obstacles.is_empty()
  tap(edit world, :erase, 110, 95)
  expect world.yard.loads.is_empty() and world.logbook.find(1)?.ending?.outcome == :erased
}
