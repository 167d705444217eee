// These cut doors, and measure what's open. Places are in millimeters.
import shading { Vec2, direction, vec2 }
import ../rules/clearance { Disc }
import ../rules/yard { Obstacle }
import ./dice { Dice }
import ./helpers { drag, expect_openings, lay_wall_across, openings_at, tap, use_tool }
import ./undoing { undo }
import ./world { World }

test "a door that's dragged across a doorway widens it by the stretch that was dragged over" {
  var world = World(:piano, 4)
  second_wall = copy world.yard.obstacles[2..]
  for (from, to) in [(F32(70), F32(120)), (120, 70)] {
    drag(edit world, :door, vec2(160, from), vec2(160, to))
    expect_openings(world, 160, [(70, 120)])
    expect second_wall.all(part => world.yard.obstacles.has(part))
    undo(edit world)
  }

  drag(edit world, :door, vec2(160, 90), vec2(160, 130))
  expect_openings(world, 160, [(83, 130)])
}

test "a door that's tapped or dragged in the middle of a slit widens it on both sides" {
  var world = World(:slit, 4)
  tap(edit world, :door, 195, 95)
  expect_openings(world, 195, [(84, 106)])
  undo(edit world)
  drag(edit world, :door, vec2(195, 80), vec2(195, 110))
  expect_openings(world, 195, [(80, 110)])
}

test "a tap or a drag that's a little beside a wall opens a door in it" {
  var world = World(:bare, 4)
  lay_wall_across(edit world, 200)
  tap(edit world, :door, 206, 40)
  expect_openings(world, 200, [(29, 51)])
  first = openings_at(world, 200)[0]

  tap(edit world, :door, 200, 95)
  drag(edit world, :door, vec2(204, 70), vec2(204, 120))
  expect_openings(world, 200, [(29, 51), (70, 120)])
  expect openings_at(world, 200)[0] == first
}

// A wall through the middle of the slab, which turns by `bend` radians in each millimeter.
data Course { facing: Vec2, bend: F32 }

fn Course.at(self, along: F32) -> Vec2 {
  turn = along * @bend / 2
  chord = if turn == 0 { along } else { along * turn.sin() / turn }
  vec2(150, 95) + @facing.rotate(direction(turn)) * chord
}

fn Course.wall(self, from: Int, to: Int) -> Obstacle {
  discs = List.filled_by(to - from + 1, k => Disc.near(@at(F32(from + k)), 2.4))
  Obstacle { material: :wall, discs }
}

// The wall may be as curved as The trap's, and the stroke may be up to 7 mm beside it.
test "a door opens the stretch that was chosen, at any slant, and whatever gap is there" {
  set_time_limit(3m)
  var world = World(:bare, 1), dice = Dice(each(0..1000))
  bend: F32 = if dice.chance(0.5) { 0 } else { dice.between(0, 1) / 42 }
  course = Course { facing: dice.heading(), bend }
  (gap_from, gap_to) = (dice.between(-25, 0).to_int_clamped(), dice.between(1, 25).to_int_clamped())
  parts = [course.wall(-80, gap_from), course.wall(gap_to, 80)]
  for part in parts { expect world.yard.build(part) }

  is_tap = dice.chance(0.3)
  (middle, half) = (dice.between(-30, 30), if is_tap { 11 } else { dice.between(3.1, 40) })
  (from, to) = (course.at(middle - half), course.at(middle + half))
  beside = (to - from).perpendicular().normalize_or_zero() * dice.between(-7, 7)
  path: List<Vec2> = if is_tap {
    [course.at(middle) + beside]
  } else {
    [from + beside, to + beside]
  }

  use_tool(edit world, :door, path) catch :no_wall {}

  standing = world.yard.obstacles.flat_map(wall => wall.discs)
  for along in -80..=80 {
    if gap_from < along < gap_to { continue }
    past_the_end = (F32(along) - middle).abs() - 2.4 - half
    if past_the_end.abs() > 3 {
      expect standing.has(course.wall(along, along).discs[0]) == (past_the_end > 0)
    }
  }
}

test "a door that's dragged along a wall stays there, whatever other wall is near its gap" {
  var world = World(:piano, 4)
  other = each(
    [vec2(167, 60), vec2(167, 130)],
    [vec2(163, 101), vec2(185, 101)],
    [vec2(165, 90), vec2(165, 90)],
  )
  use_tool(edit world, :wall, other)
  drag(edit world, :door, vec2(160, 70), vec2(160, 120))
  expect_openings(world, 160, [(70, 120)])
}

test "a drag that crosses a wall, or stops just short of it, opens a door as wide as it's long" {
  var world = World(:bare, 4)
  lay_wall_across(edit world, 200)
  (from, to) = each((F32(185), F32(215)), (200, 230), (204, 214))
  drag(edit world, :door, vec2(from, 95), vec2(to, 95))
  expect_openings(world, 200, [(95 - (to - from) / 2, 95 + (to - from) / 2)])
}

test "a finger that slips beside a wall, in any direction, still opens a door there" {
  var world = World(:bare, 4)
  lay_wall_across(edit world, 200)
  slip = direction(F32(each(0..32)) / 5) * 3
  drag(edit world, :door, vec2(208, 95) - slip, vec2(208, 95) + slip)
  expect_openings(world, 200, [(92, 98)])
}

test "a door that's wholly in a doorway is refused, and takes nothing from its posts" {
  var world = World(:piano, 4)
  (from, to) = each((F32(85), F32(91)), (86, 104))
  expect drag(edit world, :door, vec2(160, from), vec2(160, to)) fails Refusal.no_wall
  expect world.yard.obstacles == World(:piano, 4).yard.obstacles
}

test "a door whose circle reaches a second wall opens both, and one Undo closes both" {
  var world = World.under_way(:piano, 4)
  walls = copy world.yard.obstacles
  drag(edit world, :door, vec2(160, 45), vec2(160, 145))
  expect_openings(world, 160, [(45, 145)])
  expect_openings(world, 194, [(57, 133)])

  undo(edit world)
  expect world.yard.obstacles == walls
}
