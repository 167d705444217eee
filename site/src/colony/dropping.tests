const middle = Pose { center: vec2(100, 100) }

test "a cracker lands where it's aimed, or else beside whatever is there" {
  var world = World(:bare, 1)
  expect drop_near(edit world, Recipe.round.bake(), middle) == 0
  expect world.yard.loads[0].pose == middle

  // The small one would fit inside the first, and the large one around it.
  expect drop_near(edit world, Recipe.round.bake(scale: each(0.2, 1, 2)), middle) == 1
  second = world.yard.loads[1]
  expect 12 < (second.pose.center - middle.center).length() - second.shape.reach < 22
}

test "a cracker is refused if there's no room anywhere near" {
  var world = World(:bare, 1)
  for x in 0..=200 by 20 {
    _ = world.yard.build(slab.wall_along([vec2(F32(x), 0), vec2(F32(x), 190)]))
  }

  expect drop_near(edit world, Recipe.round.bake(), middle) is none
}

test "crackers stop falling once the scene has its share" {
  var world = World(:garden, 1)
  for _ in 0..9 { drop_by_chance(edit world) }
  expect world.yard.loads.size == 5
}

test "a cracker that's crowded out never lands on the other side of a wall" {
  var world = World(:bare, 1)
  expect world.yard.build(slab.wall_along([vec2(110, 0), vec2(110, 190)]))
  for _ in 0..4 {
    expect drop_near(edit world, Recipe.round.bake(), middle) is not none
  }

  expect world.yard.loads.all(load => load.pose.center.x < 110)
}

test "a cracker that's dropped right on a wall falls off it" {
  var world = World(:bare, 1)
  expect world.yard.build(slab.wall_along([vec2(100, 0), vec2(100, 190)]))
  expect drop_near(edit world, Recipe.round.bake(), middle) == 0
}
