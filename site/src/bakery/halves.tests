import shading { vec2 }
import ./recipes { Recipe }
import ./shape { Shape }
import ./dough

test "every recipe breaks into halves that keep most of the cracker" {
  for recipe in Recipe.all {
    whole = recipe.bake()
    (one, other) = halves(whole.points) else panic("the {recipe.name} didn't break")
    expect whole.area * 0.75 < Shape(one).area + Shape(other).area < whole.area
  }
}

test "a speck is too small to break" {
  expect halves(Shape(dough.bake([vec2(0, 0)])).points) is none
}
