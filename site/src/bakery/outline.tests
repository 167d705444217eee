import shading { vec2 }

const ell = [vec2(0, 0), vec2(20, 0), vec2(20, 10), vec2(10, 10), vec2(10, 30), vec2(0, 30)]

test "an L has its area and its balance point, and doesn't enclose its own corner" {
  expect signed_area(ell) == 400
  expect signed_area(ell.reversed()) == -400
  expect centroid(ell) == vec2(7.5, 12.5)
  expect encloses(ell, vec2(5, 25)) and encloses(ell, vec2(15, 5))
  expect not encloses(ell, vec2(15, 15)) and not encloses(ell, vec2(-1, 10))
}

test "a path is resampled evenly, even if it repeats a point or goes nowhere" {
  bend = [vec2(0, 0), vec2(2, 0), vec2(2, 0), vec2(2, 4)]
  expect resample(bend, 2.5) == [vec2(0, 0), vec2(2, 0), vec2(2, 2), vec2(2, 4)]
  expect resample([vec2(3, 3), vec2(3, 3)], 1) == [vec2(3, 3)]
  expect resample([], 1).is_empty()
}

test "a path passes between two places even by a corner that's in line with them" {
  (a, b) = (vec2(0, 0), vec2(10, 0))
  expect passes_between([vec2(5, -3), vec2(5, 0), vec2(5, 3)], a, b)
  expect not passes_between([vec2(12, -3), vec2(12, 3)], a, b)
  expect not passes_between([a, vec2(5, each(-3, 3)), b], a, b)
}
