import ../bakery/recipes { Recipe }

test "scouts find a cracker, call a crew and bring it home" {
  var world = World(:bare, 1)
  expect world.add_load(Frozen.of(Recipe.round.bake()), Pose { center: vec2(200, 60) }) == 0
  while world.delivered == 0 and world.time() < 90 { world.step() }
  expect world.delivered == 1
  expect world.roster.holds.all(hold => hold is none)
  expect world.meals.size == 1 and world.ants.count(ant => ant.errand == :delivering) >= 9
}

test "a world opens with its crackers already on the move" {
  world = World.under_way(:garden, 3)
  expect world.hauls.size == 5
  expect world.hauls.count((_, haul) => haul.motion.velocity.length() > 2) >= 3
}
