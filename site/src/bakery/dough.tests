import ../rules/clearance
import ../rules/yard
import ./recipes { Recipe }
import ./shape { Pose, Shape }

test "a loop that's nearly closed comes out filled, and a U stays open" {
  u = [vec2(0, 0), vec2(0, 30), vec2(30, 30), vec2(30, 0)]
  expect outline.encloses(bake(u), vec2(15, 30)) and not outline.encloses(bake(u), vec2(15, 15))
  expect outline.encloses(bake(u[..] + [vec2(12, 0)]), vec2(15, 15))
}

test "a tall U and a W stay open too" {
  u = [vec2(0, 0), vec2(0, 60), vec2(22, 60), vec2(22, 0)]
  expect not outline.encloses(bake(u), vec2(11, 30))

  w = [vec2(0, 0), vec2(10, 60), vec2(20, 0), vec2(30, 60), vec2(40, 0)]
  expect not outline.encloses(bake(w), vec2(10, 10))
}

test "a drawing as wide as the slab is scaled down about its middle" {
  (low, high) = corners_of(bake([vec2(0, 50), vec2(320, 50)]))
  expect low.x.is_near(125.5, 1) and high.x.is_near(194.5, 1)
}

test "any scribble makes a cracker that the yard accepts and a crew can lift" (
  first: (u8, u8),
  rest: List<(u8, u8)>,
) {
  stroke = ([first] + rest).map(((x, y)) => vec2(F32(x), F32(y)))
  expect can_be_carried(Shape(bake(stroke)))
}

test "so does every recipe" {
  for recipe in Recipe.all { expect can_be_carried(recipe.bake()) }
}

fn can_be_carried(cracker: Shape) -> Bool {
  rim = yard.rim_at(cracker, Pose { center: vec2(160, 95) })
  clearance.has_short_edges(rim)
    and clearance.is_on_slab(rim)
    and cracker.area > 0
    and cracker.quorum <= cracker.handles.size
}
