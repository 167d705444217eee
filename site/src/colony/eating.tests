import shading { direction, vec2 }
import ../bakery/recipes { Recipe }

test "a cracker that can't get out of a pen is broken up, and leaves through the slit in morsels" {
  set_time_limit(2m)
  middle = vec2(220, 95)
  var world = World(:bare, 1)
  expect world.yard.build(
    slab.wall_along(List.filled_by(60, k => middle + direction(0.19 + F32(k) * 0.1) * 32))
  )
  world.survey()
  expect world.add_load(Frozen.of(Recipe.round.bake()), Pose { center: middle }) == 0

  while world.yard.loads.size == 1 and world.time() < 120 { world.step() }
  expect world.yard.loads.size == 2 and world.time() > 70
  expect world.hauls.all((_, haul) => haul.flavor == 0)

  while world.yard.loads.size > 0 and world.time() < 300 {
    world.step()
    expect world.yard.loads.all(load => (load.pose.center - middle).length() < 32)
  }

  expect world.yard.loads.is_empty() and world.delivered == 0
}
