test "zooming keeps the place under the pointer, and the slab can't be dragged away" {
  var sight = Viewport()
  sight.resize(vec2(672, 412))
  expect sight.place_under(vec2(116, 216)) == vec2(50, 100)

  sight.follow(Motion { x: 116, y: 216, scale: 2 })
  expect sight.place_under(vec2(116, 216)) == vec2(50, 100)
  expect sight.pixel_of(vec2(50, 100)) == vec2(116, 216)
  expect sight.camera().size == vec2(168, 103)

  sight.follow(Motion { x: 0, y: 0, dx: 9000, dy: 9000 })
  expect sight.camera().top_left == vec2(-8, -8)
}
