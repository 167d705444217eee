import shading { vec2 }
import ../colony/dice { Dice }
import ./recipes { Recipe }
import ./dough

test "every recipe breaks into halves that keep most of the cracker" {
  for recipe in Recipe.all {
    whole = recipe.bake()
    (one, other) = halves(whole.points) else panic("the {recipe.name} didn't break")
    expect whole.area * 0.75 < one.shape.area + other.shape.area < whole.area
  }
}

test "a speck is too small to break" {
  expect halves(Shape(dough.bake([vec2(0, 0)])).points) is none
}

// This goes by crossing edges, and not by the distances that `halves` measures.
fn overlap(one: [Vec2], other: [Vec2]) -> Bool {
  for k, a in one {
    b = outline.wrapped(one, k + 1)
    for j, c in other {
      d = outline.wrapped(other, j + 1)
      if separates(a, b, c, d) and separates(c, d, a, b) { return true }
    }
  }

  outline.encloses(one, other[0]) or outline.encloses(other, one[0])
}

// Whether c and d are on opposite sides of the line through a and b, by more than rounding.
fn separates(a: Vec2, b: Vec2, c: Vec2, d: Vec2) -> Bool {
  (b - a).cross(c - a) * (b - a).cross(d - a) < -1e-6
}

fn breaks_cleanly(whole: Shape) -> Bool {
  (one, other) = halves(whole.points) else return false
  not overlap(one.points(), other.points())
    and whole.area * 0.75 < one.shape.area + other.shape.area < whole.area
}

test "the halves of a cracker with a crevice beside its neck don't overlap" {
  stroke = [
    vec2(133, 111), vec2(147, 67), vec2(178, 70), vec2(126, 109), vec2(139, 93), vec2(138, 69),
  ]
  expect breaks_cleanly(Shape(dough.bake(stroke)))
}

// Fewer than one scribble in a hundred has such a crevice, so it takes many to meet some.
test "none of 1,200 scribbles breaks into halves that overlap" {
  set_time_limit(2m)
  var dice = Dice(each(0..1200))
  corners = dice.between(4, 11).to_int_clamped(0)
  stroke = List.filled_by(corners, _ => vec2(dice.between(0, 60), dice.between(0, 60)))
  expect breaks_cleanly(Shape(dough.bake(stroke)))
}
