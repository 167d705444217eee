import ../bakery/recipes { Recipe }
import ../bakery/shape { Pose }

// The square is 23 mm wide, so its right side is at about x = 111.5.
fn yard_with_a_square() -> Yard {
  var yard = Yard()
  _ = yard.drop(Frozen.of(Recipe.square.bake()), Pose { center: vec2(100, 100) })
  yard
}

test "a pull through the middle moves a load, and opposite pulls on its sides turn it" {
  load = yard_with_a_square().loads[0]
  straight = under([Tug { arm: vec2(11, 0), force: vec2(1, 0) }], load)
  expect straight.velocity.x > 0 and straight.velocity.y == 0 and straight.spin == 0

  turning = under(
    [Tug { arm: vec2(11, 0), force: vec2(0, 1) }, Tug { arm: vec2(-11, 0), force: vec2(0, -1) }],
    load,
  )
  expect turning.velocity == Vec2.zero() and turning.at(vec2(11, 0)).y > 0
}

test "a load that's pulled into a wall at a slant slides along it" {
  var yard = yard_with_a_square()
  right_side = yard.loads[0].rim.map(point => point.in_mm().x).max() else 0
  x = right_side + berth + slab.wall_radius
  expect yard.build(slab.wall_along([vec2(x, 0), vec2(x, 190)]))

  slid = Motion { velocity: vec2(8, 8) }.sliding(yard.loads[0], yard)
  expect slid.velocity.x < 2 and slid.velocity.y > 6
}
