const post = Disc { center: Point { x: 50_000, y: 50_000 }, radius: 4_600 }

test "a point may come to the margin, and not a micron nearer" {
  expect clears([Point { x: 53_000, y: 54_000 }], [post])
  expect not clears([Point { x: 53_000, y: 53_999 }], [post])
}

test "millimeters are rounded to the nearest micron" {
  expect Point.near(vec2(1.2346, -0.5)) == Point { x: 1_235, y: -500 }
  expect Point { x: 1_500, y: -250 }.in_mm() == vec2(1.5, -0.25)
}

test "the edge that closes a rim has to be short too" {
  row = List.filled_by(3, k => Point { x: k * 1_500, y: 0 })
  expect has_short_edges(row[..2])
  expect not has_short_edges(row)
}
