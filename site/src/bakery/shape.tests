import shading { vec2 }

const square = [vec2(100, 50), vec2(124, 50), vec2(124, 74), vec2(100, 74)]

test "a square has a grip every 3 mm that faces out, whichever way it was drawn" {
  shape = Shape(if each(true, false) { square } else { square.reversed() })
  expect shape.handles.size == 32
  expect shape.quorum == 10
  expect shape.reach.is_near(16.97, 0.01)
  expect shape.handles.all(handle => handle.stance().max_abs_component() > 13)
}

test "a pose turns a point and then moves it" {
  pose = Pose { center: vec2(10, 20), facing: vec2(0, 1) }
  expect pose.place(vec2(3, 1)) == vec2(9, 23)
  expect pose.local(vec2(9, 23)) == vec2(3, 1)
}
