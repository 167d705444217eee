import shading { direction, vec2 }
import ../bakery/recipes { Recipe }
import ./tools { Stroke }

test "a cracker that can't get out of a pen is broken up, and leaves through the slit in morsels" {
  set_time_limit(2m)
  middle = vec2(220, 95)
  var world = World(:bare, 1)
  expect world.yard.build(
    slab.wall_along(List.filled_by(60, k => middle + direction(0.19 + F32(k) * 0.1) * 32))
  )
  world.survey()
  expect world.add_load(Frozen.of(Recipe.round.bake()), Pose { center: middle }) == 0

  while world.yard.loads.size == 1 and world.time() < 120 { world.step() }
  expect world.yard.loads.size == 2 and world.time() > 70
  expect world.hauls.all((_, haul) => haul.flavor == 0)

  while world.yard.loads.size > 0 and world.time() < 300 {
    world.step()
    expect world.yard.loads.all(load => (load.pose.center - middle).length() < 32)
  }

  expect world.yard.loads.is_empty() and world.delivered == 0
}

test "a C that's hooked around a walled-in nest isn't home" {
  set_time_limit(2m)
  var world = World.under_way(:bare, 0)
  ring = List.filled_by(65, k => slab.nest + direction(F32(k) * 0.1) * 20.5)
  tools.apply(edit world, Stroke { tool: :wall, path: ring })
  hook = List.filled_by(33, k => vec2(240, 95) + direction(1.55 + F32(k) * 0.1) * 31)
  tools.apply(edit world, Stroke { tool: :cracker, path: hook })

  for _ in 0..40 * ticks_a_second { world.step() }
  expect world.delivered == 0
  expect (world.yard.loads[0].pose.center - slab.nest).length() < 20
}
