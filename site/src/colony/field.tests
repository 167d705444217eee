fn walks_home(obstacles: [Obstacle]) -> Field {
  walks_to([Goal { at: slab.nest }], room_among(obstacles))
}

test "room is measured to a pebble's side and to its end" {
  room = room_among([slab.pebble_at(vec2(100, 100), 10, 1.5, 0)])
  expect room.at(vec2(100, 113)).is_near(3, 0.1)
  expect room.at(vec2(117, 100)).is_near(2, 0.1)
  expect room.at(vec2(100, 100)) < 0
}

test "on a bare slab, the way home is straight" {
  home = walks_home([])
  from = slab.nest - vec2(80, 60)
  expect home.at(from).is_near(100, 4)
  expect home.bearing(from) is some(way) and way.dot(vec2(0.8, 0.6)) > 0.99
}

test "the way home bends toward a door, and there's none through a solid wall" {
  with_door = walks_home([slab.wall_along([vec2(200, 20), vec2(200, 190)])])
  expect with_door.bearing(vec2(190, 95)) is some(way) and way.y < -0.95

  solid = walks_home([slab.wall_along([vec2(150, 0), vec2(250, 190)])])
  expect solid.bearing(vec2(190, 95)) is none
}
