import shading { direction, vec2 }
import ../bakery/dough
import ../bakery/outline
import ../bakery/recipes { Recipe }
import ../bakery/shape { Shape }
import ./dice { Dice }
import ./helpers { use_tool }

test "a cracker that can't get out of a pen is broken up, and leaves through the slit in morsels" {
  set_time_limit(2m)
  middle = vec2(220, 95)
  var world = World(:bare, 1)
  expect world.yard.build(
    slab.wall_along(List.filled_by(60, k => middle + direction(0.19 + F32(k) * 0.1) * 32))
  )
  world.survey()
  expect world.add_load(Frozen.of(Recipe.round.bake()), Pose { center: middle }) == 0

  while world.yard.loads.size == 1 and world.time() < 120 { world.step() }
  expect world.yard.loads.size == 2 and world.time() > 70
  expect world.hauls.all((_, haul) => haul.flavor == 0)

  while world.yard.loads.size > 0 and world.time() < 300 {
    world.step()
    expect world.yard.loads.all(load => (load.pose.center - middle).length() < 32)
  }

  expect world.yard.loads.is_empty() and world.delivered == 0
}

test "a C that's hooked around a walled-in nest isn't home" {
  set_time_limit(2m)
  var world = World.under_way(:bare, 0)
  ring = List.filled_by(65, k => slab.nest + direction(F32(k) * 0.1) * 20.5)
  use_tool(edit world, :wall, ring)
  hook = List.filled_by(33, k => vec2(240, 95) + direction(1.55 + F32(k) * 0.1) * 31)
  use_tool(edit world, :cracker, hook)

  var has_hooked_on = false
  for _ in 0..40 * ticks_a_second {
    world.step()
    expect world.delivered == 0
    if (world.yard.loads[0].pose.center - slab.nest).length() < 15 { has_hooked_on = true }
  }

  expect has_hooked_on
}

type Fence = sealed | with_a_slit | of_pebbles

// Whether the slab's one load would count as home, if it had its crew.
fn counts_as_home(take world: World) -> Bool {
  world.hauls[0].mood = :led
  step(edit world)
  world.delivered == 1
}

test "a cracker that curls around the nest is home only if no fence is between them" (
  seed: u8,
  fence: Fence,
) {
  var world = World(:bare, 1), dice = Dice(seed)
  (start, sweep, radius) = (dice.between(0, 7), dice.between(4, 5), dice.between(27.5, 28.5))
  curl =
    dough.bake(List.filled_by(41, k => slab.nest + direction(start + F32(k) / 40 * sweep) * radius))
  expect world.add_load(Frozen.of(Shape(curl)), Pose { center: outline.centroid(curl) }) == 0
  expect counts_as_home(world)

  ring = List.filled_by(65, k => slab.nest + direction(F32(k) * 0.1) * 20.5)
  if fence == :of_pebbles {
    for at in ring { expect world.yard.build(slab.pebble_at(at, 2.5, 1.1, 0)) }
  } else {
    use_tool(edit world, :wall, ring)
  }

  if fence == :with_a_slit {
    slit = Int(seed) % 60
    use_tool(edit world, :door, ring[slit..slit + 4])
  }

  expect not counts_as_home(world)
}

test "a cracker that's on the mound is home, however near the walls stand" (
  recipe: Recipe,
  turn: u8,
) {
  var world = World(:bare, 1)
  pose = Pose { center: slab.nest + direction(F32(turn)) * 14 }
  expect world.add_load(Frozen.of(recipe.bake(scale: 0.8)), pose) == 0
  ring = List.filled_by(65, k => slab.nest + direction(F32(k) * 0.1) * 19.5)
  use_tool(edit world, :wall, ring)
  expect counts_as_home(world)
}

// One tick passes for the slab's one load, whose crew has run out of patience.
fn give_up(edit world: World) {
  edit haul = world.hauls[0]
  haul.mood = :lost
  while haul.progress.stalled <= patience { haul.progress.follow(none, world.yard.obstacles) }
  step(edit world)
}

test "a large cracker that's pressed against the end of a wall is gnawed in two, not eaten whole" {
  var world = World(:bare, 1)
  expect world.add_load(Frozen.of(Recipe.fish.bake()), Pose { center: vec2(100, 95) }) == 0

  // The wall's end is lodged between two points of the rim, as near as a crew would push it.
  (load, k) = (world.yard.loads[0], 32)
  (a, b) = (load.rim[k].in_mm(), load.rim[k + 1].in_mm())
  outward = (a - b).perpendicular().normalize_or_zero()
  end = a.mix(b, 0.5) + outward * 2.78
  expect world.yard.build(slab.wall_along([end, end + outward * 20]))

  give_up(edit world)
  expect world.yard.loads.size == 2 and world.meals.is_empty()
  expect world.hauls.all((_, half) => half.fall.is_over())
}

// The yard may refuse a few of the posts, such as those in a crevice.
fn hem_in(edit world: World, posts: Int, edit dice: Dice) {
  rim = world.yard.loads[0].rim.map(point => point.in_mm())
  for _ in 0..posts {
    k = dice.between(0, F32(rim.size - 1)).to_int_clamped(0, rim.size - 2)
    outward = (rim[k] - rim[k + 1]).perpendicular().normalize_or_zero()
    post = rim[k].mix(rim[k + 1], dice.between(0, 1)) + outward * dice.between(2.7, 2.85)
    _ = world.yard.build(slab.wall_along([post]))
  }
}

test "however tightly a large cracker is hemmed in, it's gnawed into halves that lie where it lay" {
  set_time_limit(2m)
  var world = World(:bare, 1), dice = Dice(each(0..400))
  corners = dice.between(3, 9).to_int_clamped(0)
  stroke = List.filled_by(corners, _ => vec2(dice.between(70, 130), dice.between(70, 130)))
  use_tool(edit world, :cracker, stroke)
  whole = copy world.yard.loads[0]
  hem_in(edit world, 40, edit dice)

  give_up(edit world)
  if whole.shape.area < 270 {
    expect world.yard.loads.is_empty()
    return
  }

  expect world.yard.loads.size == 2 and world.meals.is_empty()
  rim = whole.rim.map(point => point.in_mm())
  for half in world.yard.loads {
    expect half.rim.all(point => outline.distance_outside(rim, point.in_mm()) < 0.31)
  }
}
