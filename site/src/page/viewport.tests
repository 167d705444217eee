test "zooming keeps the place under the pointer, and the slab can't be dragged away" {
  var sight = Viewport()
  sight.resize(vec2(672, 412))
  expect sight.place_under(vec2(116, 216)) == vec2(50, 100)

  sight.follow(Motion { x: 116, y: 216, scale: 2 })
  expect sight.place_under(vec2(116, 216)) == vec2(50, 100)
  expect sight.pixel_of(vec2(50, 100)) == vec2(116, 216)
  expect sight.camera().size == vec2(168, 103)

  sight.follow(Motion { x: 0, y: 0, dx: 9000, dy: 9000 })
  expect sight.camera().top_left == vec2(-8, -8)
}

test "the view takes in any box on the slab, and keeps its zoom if that's wide enough" (
  corner: (u8, u8),
  other: (u8, u8),
  zoom: u8,
) {
  (one, two) = (
    vec2(F32(corner.0) * 1.25, F32(corner.1) * 0.74),
    vec2(F32(other.0) * 1.25, F32(other.1) * 0.74),
  )
  var sight = Viewport()
  sight.resize(vec2(390, 330), is_upright: true)
  sight.follow(Motion { x: 40, y: 300, scale: 0.4 + F64(zoom) / 100 })
  sight.take_in(one.min(two), one.max(two))
  for pixel in [sight.pixel_of(one), sight.pixel_of(two)] {
    expect 9 < pixel.x < 381 and 9 < pixel.y < 321
  }

  before = sight.zoom
  sight.take_in(one.mix(two, 0.5), one.mix(two, 0.5))
  expect sight.zoom == before
}

test "an upright phone keeps its zoom when the list takes half of the window" {
  var sight = Viewport()
  sight.resize(vec2(390, 560), is_upright: true)
  width = sight.camera().size.x
  sight.resize(vec2(390, 300), is_upright: true)
  expect sight.zoom == 2.4 and sight.camera().size.x == width
}
